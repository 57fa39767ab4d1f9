test "a length is in centimeters unless it says inches" {
  expect parse(each("62.5", "62,5", "62.50 cm", "62.5CM")) == 625_000
  expect parse(each("21.25 in", "21.25IN")) == 539_750
  expect parse("250") == 2_500_000
  expect parse("1,000 cm") == centimeter  // A comma is always a decimal mark.
}

test "what isn't a length is refused" {
  expect parse(
    each("", "cm", "-1", "250.01", "620", "3 months", "5 cm in", "62.125")
  ) fails :not_a_length
  expect parse("90000000000000000") fails :not_a_length
}

test "a short length needs a unit, however its number is written" {
  expect parse(each("24", "024", "+24", "24.", ".5", "1,000", "2.4E1")) fails :no_unit
  expect parse(each("0", "0.00", "0,0")) == 0
}

test "a length is shown to the nearest millimeter" {
  expect [620_000, 625_000, 539_750, 539_499].map(in_cm) == ["62", "62.5", "54", "53.9"]
}

test "what's shown reads back to within half a millimeter" (length: Length) {
  again = parse("{in_cm(length)} cm")
  expect (again - length).abs() <= 500
  if again == 0 or again >= 400_000 { expect parse(in_cm(length)) == again }
}
