// Sizes as people write them, such as 300KB. As on a stick's label, a KB is 1,000 bytes.

table Unit | suffix: Str | bytes: Size {
  giga     | "GB"        | 1_000_000_000
  mega     | "MB"        | 1_000_000
  kilo     | "KB"        | 1_000
  byte     | "B"         | 1
}

// Returns none unless it's a whole number above 0, with a unit.
pub fn parse(word: Str) -> Size? {
  unit = try Unit.all.first_where(unit => word.ends_with(unit.suffix))
  count = try Size.of(try word.trim_suffix(unit.suffix).parse_digits(10))
  if count == 0 { return none }
  Size.of(try count.checked_mul(unit.bytes))
}

// Uses the largest unit that needs no rounding.
pub fn show(size: Size) -> Text {
  unit = Unit.all.first_where(unit => size % unit.bytes == 0) else panic("a byte divides any size")
  "{size / unit.bytes}{unit.suffix}"
}

expect parse("300KB") == 300_000
expect show(4_000_000) == "4MB" and show(1_500_000) == "1500KB" and show(1001) == "1001B"

test "what isn't a size is refused" {
  expect parse(each("", "B", "7", "0KB", "-1B", "1.5MB", "1TB", "1kb", "99999999999GB")) is none
}

test "a size reads back as it's shown" (size: Size) {
  if size > 0 { expect parse(show(size)) == size }
}
