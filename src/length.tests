test "a length is in centimeters unless it says inches" {
  expect parse(each("62.5", "62,5", "62.50 cm", "62.5CM")) == 625_000
  expect parse(each("21.25 in", "21.25IN")) == 539_750
  expect parse("250") == 2_500_000
  expect parse("1,000") == centimeter  // A comma is always a decimal mark.
}

test "what isn't a length is refused" {
  expect parse(each("", "cm", "-1", "250.01", "620", "3 months", "5 cm in", "62.125")) is none
  expect parse("90000000000000000") is none
}

test "a length is shown to the nearest millimeter" {
  expect [620_000, 625_000, 539_750, 539_499].map(in_cm) == ["62", "62.5", "54", "53.9"]
}

test "what's shown reads back to within half a millimeter" (length: Length) {
  expect parse(in_cm(length)) is some(again) and (again - length).abs() <= 500
}
