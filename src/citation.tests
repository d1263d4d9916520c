test "a well-formed citation parses, and prints as it was written" {
  title = each("1", "12", "2A", "99999999999999999999")
  section = each("1", "101", "101a", "45A", "3.05", "2000e-2", "1.2-3b")
  citation = Citation.parse("{title} § {section}") else panic("it didn't parse")
  expect citation.title == title and citation.section == section
  expect "{citation}" == "{title} § {section}"
}

test "a malformed title number is refused" {
  title = each("", "0", "012", "-1", "+1", "A", "2a", "2A3", "1.2", "1 2", "١٢")
  expect Citation.parse("{title} § 101") is none
}

test "a malformed section number is refused" {
  section = each("", "0", "01", "a", ".1", "1.", "1-", "1..2", "1-a", "1 2", "1(a)", "1é", "1 ")
  expect Citation.parse("12 § {section}") is none
}

// README.md's words for a well-formed number, written without the code's helpers.
const decimal = ascii_set("0123456789")
const capitals = ascii_set("ABCDEFGHIJKLMNOPQRSTUVWXYZ")
const small_letters = ascii_set("abcdefghijklmnopqrstuvwxyz")

fn starts_well(text: Str) -> Bool { text.size > 0 and "123456789".has(text[0]) }

fn reads_as_title(text: Str) -> Bool {
  starts_well(text) and text.bytes.skip(text.bytes.skip(0, decimal), capitals) == text.size
}

fn reads_as_section(text: Str) -> Bool {
  starts_well(text)
    and text.replace("-", ".")
      .split('.')
      .all(
        part => part.size > 0
          and decimal.has(part[0])
          and part.bytes.all(
            byte => decimal.has(byte) or capitals.has(byte) or small_letters.has(byte)
          )
      )
}

test "a number is well-formed just as README.md says, with any character in any short context" {
  before = each("", "1", "10", "1A", "1Z", "1a", "1.", "1-")
  for code in 0..256 {
    for after in ["", "0", "9", "A", "z", ".", ".1", "-1"] {
      number = "{before}{Char(u8(code))}{after}"
      expect (Citation.parse("{number} § 1") is not none) == reads_as_title(number)
      expect (Citation.parse("1 § {number}") is not none) == reads_as_section(number)
    }
  }
}

test "a citation needs one section sign between its numbers" {
  expect Citation.parse(each("", "12", "12 101", "§ 101", "12 §§ 101", "12 § § 101")) is none
}

test "citations sort as a code is arranged" {
  in_order = [
    "2 § 9", "2 § 10", "2 § 10-1", "2 § 10.1", "2 § 10.2", "2 § 10.01", "2 § 10.10", "2 § 10.11",
    "2 § 10.015", "2 § 10.105", "2 § 10a", "2 § 10aa", "2 § 10b", "2A § 1", "10 § 1",
  ]
  citations = in_order.reversed().filter_map(text => Citation.parse(text))
  expect citations
      .sorted_by(citation => citation.sort_key())
      .map(citation => "{citation}")
      .join(", ")
    == in_order.join(", ")
}
