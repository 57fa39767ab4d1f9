import ./fixtures { plan_on, two_vests }
import ./lists { Sources }

fn lines(sources: Sources) -> List<Text> {
  plan_on("2027-01-07", sources).shopping.map(line => {
    what = line.purchase.map(one => "{one.count} {one.size.maker} {one.size.label}") else "no size"
    "{line.date} {line.kind}: {what}, {line.days}"
  })
}

fn with_sizes(rows: Str) -> Sources {
  Sources { ..two_vests(), sizes: "maker,label,from,to\nLune,1m,50,54\n{rows}" }
}

test "purchases of one kind and size make one line, dated by the first" {
  expect lines(two_vests())
    == ["2027-01-07 vest: 3 Wren newborn, 25", "2027-02-01 vest: 3 Wren 3m, 30"]
}

test "days that no size fits get a line of their own" {
  expect lines(with_sizes("Wren,newborn,,56\nWren,3m,58,62")) == [
    "2027-01-07 vest: 3 Wren newborn, 25",
    "2027-02-01 vest: no size, 9",
    "2027-02-10 vest: 3 Wren 3m, 21",
  ]
}

test "a month when the kind isn't wanted breaks a run of days that no size fits" {
  sources = Sources {
    ..with_sizes(""),
    seasons: "season,from,to\nJan,1,1\nFeb,2,2\nMar,3,3",
    wanted: "kind,count,season\nvest,2,Jan\nvest,0,Feb\nvest,1,Mar",
  }

  expect lines(sources) == ["2027-01-22 vest: no size, 10", "2027-03-01 vest: no size, 2"]
}

test "of sizes that last as long, the first listed is bought, and more when more are wanted" {
  var sources = two_vests()
  sources.sizes += "\nOak,62,56,62"
  sources.wanted = "kind,count,season\nvest,3,winter\nvest,4,spring"
  expect lines(sources)[1..] == ["2027-02-01 vest: 4 Wren 3m, 30"]
}

test "of sizes that last as long, the first listed takes over once it fits" {
  sources = Sources {
    ..with_sizes("Oak,62,60,62\nWren,3m,50,62"),
    wanted: "kind,count,season\nvest,3,winter\nvest,4,spring",
  }

  expect lines(sources) == ["2027-01-07 vest: 3 Wren 3m, 55", "2027-03-01 vest: 1 Oak 62, 2"]
}

test "lines of one date go by each kind's first row in wanted.csv, even if that wants none" {
  wanted = "kind,count,season\nhat,0,spring\nvest,3,any\nbib,1,any\nhat,1,winter"
  expect lines(Sources { ..with_sizes("Wren,3m,,62"), wanted }) == [
    "2027-01-07 hat: 1 Wren 3m, 53",
    "2027-01-07 vest: 3 Wren 3m, 55",
    "2027-01-07 bib: 1 Wren 3m, 55",
  ]
}

test "a size is spelled as in sizes.csv, and a line can have the largest count" {
  sources = Sources {
    ..with_sizes(""),
    garments: "bag,kind,count,maker,label,season\nJo,vest,2,LUNE,1M,any",
    wanted: "kind,count,season\nvest,3,any\nbib,9999,any",
  }

  expect lines(sources)[..2]
    == ["2027-01-07 vest: 1 Lune 1m, 15", "2027-01-07 bib: 9999 Lune 1m, 15"]
}
