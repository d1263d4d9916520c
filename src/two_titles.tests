// Sweeps one text in a code of two titles. Both have every number, so a citation that's misread
// still names a section.
import ./citation { Citation }
import ./code { Code }
import ./helpers { cite, year }
import ./references { CodeName }
import ./sweep { Findings, sweep }
import ./title { parse_title }
import ./title_files { lapsing, section, title_file }

pub data TwoTitles {
  citing: Citation,  // the only section that has any text
  other_title: Text = "12",
  numbers: List<Text>,
  lapsed: Lapsed,
}

pub type Lapsed = all_but_citing | only(Citation)

pub fn TwoTitles.findings(self, text: Str, other_codes: [CodeName] = []) -> Findings {
  own_sections = @numbers
    .filter(number => number != @citing.section)
    .map(number => @bare_section(@citing.title, number))
  files = [
    title_file(@citing.title, own_sections + [section(@citing.section, text)]),
    title_file(@other_title, @numbers.map(number => @bare_section(@other_title, number))),
  ]
  sweep(Code.link(files.map(file => parse_title(file.text))), year(2028), other_codes: other_codes)
}

fn TwoTitles.bare_section(self, title: Str, number: Str) -> Text {
  has_lapsed = match @lapsed {
    :all_but_citing => true
    :only(cited) => cited.title == title and cited.section == number
  }

  if has_lapsed { lapsing(number) } else { section(number) }
}

// The sections that `outcome` has in titles 7 and 12, in the code's order.
pub const numbers: List<Text> = [
  "5", "5-5", "10", "10-15", "12", "15", "15-5", "99", "100", "101", "101a", "104.5", "105", "105a",
  "300-1", "300-2", "300-3", "1010",
]

// What a text in title 7 is flagged for when every other section has lapsed. Each section is
// written as in "12:101", and a "?" at the end stands for checking by hand.
pub fn outcome(text: Str, other_codes: [CodeName] = []) -> Text {
  code = TwoTitles { citing: cite("7 § 2000"), numbers, lapsed: :all_but_citing }
  findings = code.findings(text, other_codes)
  var words = findings.flags
    .flat_map(flag => flag.cites.keys().map(found => found.cited))
    .sorted_by(cited => cited.sort_key())
    .map(cited => "{cited.title}:{cited.section}")
  if not findings.doubts.is_empty() { words.push("?") }
  words.join(" ")
}
