// Tests of which names a car or a pool may have.
import ./helpers { day, fleet_of, halfway }

// The characters with Unicode's property White_Space.
const white_space: Text = "\t\n\u{b}\u{c}\r \u{85}\u{a0}\u{1680}\u{2000}\u{2001}\u{2002}\u{2003}"
  + "\u{2004}\u{2005}\u{2006}\u{2007}\u{2008}\u{2009}\u{200a}\u{2028}\u{2029}\u{202f}\u{205f}\u{3000}"

// None of these has it, though some can't be seen, and "à" ends with the same byte as U+00A0.
const not_white_space: Str = "a-à車🚕\u{0}\u{1f}\u{180e}\u{200b}\u{2060}\u{feff}"

// Checks that both of the library's calls take this name if it's clean, and otherwise refuse it.
fn check_name(name: Str, is_clean: Bool, is_pool: Bool, at: Int) {
  var fleet = fleet_of([
    halfway("high", 73_000, "city"),
    halfway("low", 36_500, "city"),
    halfway("in band", 50_000),
  ])

  if is_pool { fleet.contracts[at].pool = name } else { fleet.contracts[at].car = name }
  before = copy fleet
  date = day("2026-01-01")
  if is_clean {
    expect fleet.review(date) == fleet.settle(date)
  } else {
    expect fleet.review(date) fails _
    expect fleet.settle(date) fails _
    expect fleet == before
  }
}

test "the standard library's white space is just Unicode's" {
  var spaces = ""
  for code in 0..=0x10ffff {
    if Char.of(u32(code)) is some(char) and char.is_space() { spaces.push_char(char) }
  }

  expect spaces == white_space
}

test "an empty name is refused" { check_name("", false, each(false, true), each(0..3)) }

test "a name may have white space inside it, but not at either end" {
  char = each((white_space + not_white_space).char_list())
  may_be_at_an_end = not white_space.char_list().has(char)
  (name, is_clean) = each(
    ("{char}", may_be_at_an_end),
    ("{char}x", may_be_at_an_end),
    ("x{char}", may_be_at_an_end),
    ("x{char}x", true),
  )
  check_name(name, is_clean, each(false, true), each(0..3))
}
