// Citations, such as `12 § 101a`, which names section 101a of title 12.

pub type TitleNumber = Text where is_title_number(it)
pub type SectionNumber = Text where is_section_number(it)

pub data Citation { title: TitleNumber, section: SectionNumber }

// Digits with no leading zero, and then any capitals, as in 12 or 2A.
pub fn is_title_number(text: [u8]) -> Bool {
  text.size > 0 and text[0] is '1'..='9' and every at in 1..text.size {
    text[at] is 'A'..='Z' or (text[at].is_digit() and text[at - 1].is_digit())
  }
}

// Starts with a digit other than zero, as in 101, 101a, 3.5 or 2000e-2.
pub fn is_section_number(text: [u8]) -> Bool {
  text.size > 0 and text[0] is '1'..='9' and every at in 1..text.size { continues_number(text, at) }
}

// A period or a hyphen is part of a section number only before a digit, so that a sentence can end
// with a citation.
pub fn continues_number(text: [u8], at: Int) -> Bool {
  require 0 <= at < text.size

  text[at].is_digit()
    or text[at].is_letter()
    or (text[at] is '.' | '-' and at + 1 < text.size and text[at + 1].is_digit())
}

pub fn Citation.of(title: Str, section: Str) -> Citation? {
  if not is_title_number(title) or not is_section_number(section) { return none }
  Citation { title, section }
}

pub fn Citation.parse(text: Str) -> Citation? {
  // Nothing parses but the printed form of a citation, whose numbers are well-formed by their
  // types.
  claim if result is some(citation) { citation.text() == text }

  (title, rest) = text.cut(' ')
  Citation.of(title, try (try rest).strip_prefix("§ "))
}

Citation is Shown {
  fn text(self) -> Text { "{@title} § {@section}" }
}

pub proof fn printed_form_parses_back(citation: Citation) {
  claim Citation.parse(citation.text()) == some(citation)
}

// Codes differ on where such a number goes. 3.015 may come before 3.02 or after it, and 77aa before
// 77b or after 77z.
pub fn has_disputed_order(number: Str) -> Bool {
  number.contains(".0")
    or any at in 1..number.size { number[at - 1].is_letter() and number[at].is_letter() }
}

pub fn is_plain_digits(number: Str) -> Bool { number.bytes.all(byte => byte.is_digit()) }

// Sorts citations as a code is arranged, with § 9 before § 10, and § 10 before § 10a.
pub fn Citation.sort_key(self) -> SortKey {
  claim result == order_of(self)

  (part_key(@title), @section.split_in(number_punctuation).map(part => part_key(part)), @section)
}

pub type SortKey = ((Int, Text), List<(Int, Text)>, Text)

// The same order, for claims, which can't suppose that code that builds a list returns.
pub spec fn order_of(citation: Citation) -> ((Int, Text), [(Int, Text)], Text) {
  parts = citation.section.split_in(number_punctuation)
  (part_key(citation.title), parts.map(part => part_key(part)), citation.section)
}

const number_punctuation = ascii_set(".-")
const digits = ascii_set("0123456789")

fn part_key(part: Str) -> (Int, Text) { (part.bytes.skip(0, digits), part) }
