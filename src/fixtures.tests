// Values that several modules' tests share.
import system { FakeDisk }
import time { Date }
import ./folder { Folder }
import ./garment { Garment, Range }
import ./growth { Day, Forecast }
import ./length { centimeter }
import ./lists { Sources }
import ./plan { Plan }
import ./season { Season }

// The length of a generated name or note.
pub type WordCount = Int where 1 <= it <= 15

pub fn date(text: Str) -> Date { Date.parse(text) else panic("{text} isn't a date") }

pub fn day(on: Str, cm: Int) -> Day { Day { date: date(on), length: cm * centimeter } }

// A baby who is 50 cm on 1 January 2027, and grows a millimeter a day to 80 cm on 28 October.
pub fn steady_growth(today: Str = "2027-01-01") -> Forecast {
  growth.forecast([day("2027-01-01", 50), day("2027-10-28", 80)], date(today))
    else panic("the estimate ends before {today}")
}

pub const winter = season.between(12, 2)
pub const summer = season.between(6, 8)

pub fn bodysuit(from_cm: Int, to_cm: Int, worn_in: Season = season.all_year) -> Garment {
  Garment {
    bag: "Ann",
    kind: "bodysuit",
    count: 1,
    maker: "Wren",
    label: "3m",
    range: Range { shortest: from_cm * centimeter, longest: to_cm * centimeter },
    season: worn_in,
    note: "",
  }
}

// Three bags for the baby of `steady_growth`. The two makers disagree about what "3m" means.
pub fn three_bags() -> Sources {
  Sources {
    garments: """
      bag,kind,count,maker,label,season,note
      Ann,bodysuit,3,Wren,newborn,any
      Bo,bodysuit,4,Wren,3m,any,striped
      Bo,hat,,Lune,3m,summer
      ann,Coat,1,wren,6M,winter,red
      Cy,hat,1,Wren,6m,spring + summer
      Cy,coat,1,Wren,2y,winter
      """,
    sizes: """
      maker,label,from,to
      Wren,newborn,,56
      Wren,3m,56,62
      Wren,6m,62,68
      Wren,2y,34 in,36 in
      Lune,3m,54,60
      """,
    growth: "date,length\n2027-10-28,80\n2027-01-01,50",
    seasons: "season,from,to\nwinter,Dec,February\nspring,3,5\nsummer,jun,aug",
    wanted: "kind,count,season\nbodysuit,4,any\ncoat,1,winter",
  }
}

// Three vests are wanted, for a baby who grows 2 mm a day from 50 cm on 1 January 2027.
pub fn two_vests() -> Sources {
  Sources {
    garments: "bag,kind,count,maker,label,season,note\nJo,vest,2,Lune,1m,any,",
    sizes: "maker,label,from,to\nWren,newborn,,56\nWren,3m,55,62\nLune,1m,50,54",
    growth: "date,length\n2027-01-01,50\n2027-03-02,62",
    seasons: "season,from,to\nwinter,Dec,Feb\nspring,Mar,May",
    wanted: "kind,count,season\nvest,3,any",
  }
}

// Three bags for a baby who grows 2 mm a day. Lune 1m fits until 21 January 2027, and Wren 3m from
// 26 January until 2 March.
pub fn late_bags() -> Sources {
  Sources {
    garments: """
      bag,kind,count,maker,label,season,note
      Jo,vest,2,Lune,1m,any,
      Sam,vest,1,Lune,1m,any,
      Sam,vest,3,Wren,3m,any,
      Kit,hat,,Lune,1m,any,
      Jo,romper,3,Wren,3m,summer,lemons
      """,
    sizes: "maker,label,from,to\nLune,1m,50,54\nWren,3m,55,62",
    growth: "date,length\n2027-01-01,50\n2027-03-22,66",
    seasons: "season,from,to\nsummer,Jun,Aug",
    wanted: "kind,count,season\nvest,3,any",
  }
}

// Jo and Lou each have a coat that's still too large when the estimate ends.
pub fn late_bags_with_coats() -> Sources {
  var sources = late_bags()
  sources.sizes += "\nWren,1y,74,80"
  sources.garments += "\nJo,coat,1,Wren,1y,any,\nLou,coat,1,Wren,1y,any,"
  sources
}

const example_garments: Str = embed "../example/garments.csv"
const example_sizes: Str = embed "../example/sizes.csv"
const example_growth: Str = embed "../example/growth.csv"
const example_seasons: Str = embed "../example/seasons.csv"
const example_wanted: Str = embed "../example/wanted.csv"

pub fn example() -> Sources {
  Sources {
    garments: example_garments,
    sizes: example_sizes,
    growth: example_growth,
    seasons: example_seasons,
    wanted: example_wanted,
  }
}

pub fn plan_on(today: Str, sources: Sources) -> Plan { Plan.new(lists.parse(sources), date(today)) }

pub fn no_bags() -> Sources {
  Sources {
    ..three_bags(),
    garments: "bag,kind,count,maker,label,season",
    wanted: "kind,count,season",
  }
}

// A disk with these lists in the folder "baby".
pub fn disk_with(sources: Sources) -> FakeDisk {
  var disk = FakeDisk.new()
  disk.files["baby/garments.csv"] = copy sources.garments.bytes
  disk.files["baby/sizes.csv"] = copy sources.sizes.bytes
  disk.files["baby/growth.csv"] = copy sources.growth.bytes
  disk.files["baby/seasons.csv"] = copy sources.seasons.bytes
  disk.files["baby/wanted.csv"] = copy sources.wanted.bytes
  if sources.bought is some(bought) { disk.files["baby/bought.csv"] = copy bought.bytes }
  disk
}

pub fn baby_folder(today: Str = "2027-02-20") -> Folder {
  Folder { path: "baby", fixed_date: date(today) }
}
