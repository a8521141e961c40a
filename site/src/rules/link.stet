// A link to a kit holds its number and nothing else, since the number fixes its map and its luck.

pub type LinkNumber = Int where 1 <= it <= 999_999

// `page` is the page's address, up to the end of its path.
pub fn address_of(page: Str, number: LinkNumber) -> Text { "{page}?kit={number}" }

// Reads the value of a link's `kit`.
pub fn number_in(value: Str) -> LinkNumber? {
  claim never panics
  claim if result is some(number) { 1 <= number <= 999_999 and value == "{number}" }
  claim every number in 1..=999_999 {
    if value == "{number}" { result == some(number) }
  }

  number = try value.to_int()
  if value == "{number}" { LinkNumber.of(number) } else { none }
}

expect number_in("1") == some(1) and number_in("999999") == some(999_999)

expect number_in(each("0", "1000000", "-3", "+7", "07", " 7", "7 ", "7.0", "1e3", "1_0", "٧", ""))
  is none
