// Body lengths, as makers and parents write them.

// In micrometers, so that hundredths of a centimeter and of an inch are both exact.
pub type Length = Int where 0 <= it <= max_length

pub const centimeter = 10_000
const millimeter = 1_000
const inch = 25_400

// Nobody's clothes go past this, so more is a slip, such as a length in millimeters.
pub const max_length = 250 * centimeter

// A shorter length with no unit may well have been meant in inches.
const shortest_bare = 40 * centimeter

type Amount = Decimal(2)

pub table Problem | complaint: Str {
  not_a_length    | "isn't a length such as 62.5 cm or 24 in"
  no_unit         | `needs a unit, so add "in" or "cm"`
}

// A number above 0 and below 40, with no unit after it.
pub spec fn is_ambiguous(text: Str) -> Bool {
  written = text.lower_ascii().replace(",", ".")
  not written.ends_with("in")
    and not written.ends_with("cm")
    and Amount.read(written.trim()) is some(number)
    and 0 < number.units < 40 * 100
}

// Reads a length such as "62", "62.5 cm", "62,5" or "24 in".
pub fn parse(text: Str) -> Length {
  claim if succeeds { not is_ambiguous(text) }

  written = text.lower_ascii().replace(",", ".")
  (suffix, unit) = if written.ends_with("in") { ("in", inch) } else { ("cm", centimeter) }
  amount = Amount.read(written.trim_suffix(suffix).trim()) else fail Problem.not_a_length
  exact = amount.units.checked_mul(unit / 100) else fail Problem.not_a_length
  if not written.ends_with(suffix) and 0 < exact < shortest_bare { fail Problem.no_unit }
  Length.of(exact) else fail Problem.not_a_length
}

// The number of centimeters, to the nearest tenth.
pub fn in_cm(length: Length) -> Text {
  tenths = (length + millimeter / 2) / millimeter
  if tenths % 10 == 0 { "{tenths / 10}" } else { "{tenths / 10}.{tenths % 10}" }
}
