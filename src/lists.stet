// Reads the parents' five lists and what they've bought, and checks them against each other.
// Each file has a module in lists/, whose `rows_of` splits its text and whose `parse` reads those
// rows.
import ./garment { Garment, ListedSize }
import ./growth { Estimate }
import ./lists/bought_csv
import ./lists/cells { have_clear_units }
import ./lists/garments_csv
import ./lists/growth_csv
import ./lists/seasons_csv
import ./lists/sizes_csv
import ./lists/spellings { Kinds, Spellings, have_no_plural_pair }
import ./lists/wanted_csv
import ./supply { Want }

// The text of each file. There's no bought.csv until something has been bought.
pub data Sources {
  garments: Text,
  bought: Text? = none,
  sizes: Text,
  growth: Text,
  seasons: Text,
  wanted: Text,
}

pub data Lists {
  garments: List<Garment>,
  estimate: Estimate,
  wants: List<Want>,
  sizes: List<ListedSize>,
}

pub fn parse(sources: Sources) -> Lists {
  claim if succeeds { wanted_csv.are_unambiguous(result.wants) }
  claim if succeeds {
    garments_csv.are_listed(
      result.garments,
      garments_csv.rows_of(sources.garments) + bought_csv.rows_of(sources.bought),
      sizes_csv.parse(sizes_csv.rows_of(sources.sizes)),
    )
  }

  // No plan rests on a guess at a length's unit.
  claim if succeeds {
    have_clear_units(sizes_csv.rows_of(sources.sizes), "from")
      and have_clear_units(sizes_csv.rows_of(sources.sizes), "to")
      and have_clear_units(growth_csv.rows_of(sources.growth), "length")
  }

  // Nor on a guess at how short a baby a size fits, unless it's a first size.
  claim if succeeds {
    sizes_csv.are_as_typed(result.sizes, sizes_csv.rows_of(sources.sizes))
  }

  // No kind's garments go uncounted for being listed under its singular or its plural.
  claim if succeeds {
    have_no_plural_pair(result.wants.map(want => want.kind) + result.garments.map(one => one.kind))
  }

  var kinds = Kinds(), bag_names = Spellings()

  // Only the first mistake is reported, so this order decides which the parents see.
  seasons = seasons_csv.parse(seasons_csv.rows_of(sources.seasons))
  wants = wanted_csv.parse(wanted_csv.rows_of(sources.wanted), seasons, edit kinds)
  sizes = sizes_csv.parse(sizes_csv.rows_of(sources.sizes))
  given = garments_csv.parse(
    garments_csv.rows_of(sources.garments),
    sizes,
    seasons,
    edit kinds,
    edit bag_names,
  )
  bought = garments_csv.parse(
    bought_csv.rows_of(sources.bought),
    sizes,
    seasons,
    edit kinds,
    edit bag_names,
  )
  estimate = growth_csv.parse(growth_csv.rows_of(sources.growth))
  Lists { garments: given + bought, estimate, wants, sizes: sizes.values() }
}
