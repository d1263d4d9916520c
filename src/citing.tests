// However a drafter cites a section, the one that cites it is on the list when it lapses. These
// tests go by what the drafter means, and not by how the tool reads a citation.
import ./code { Code }
import ./helpers { cite, is_flagged_for, year }
import ./sweep { sweep }
import ./title { parse_title }
import ./two_titles { TwoTitles }
import ./wordings { each_clear_list_joiner, each_dash, each_list_joiner }

fn with_lapsed(section: Str) -> TwoTitles {
  TwoTitles {
    citing: cite("7 § 1"),
    numbers: ["12", "101", "102", "105", "2000e", "2000e-2"],
    lapsed: :only(cite(section)),
  }
}

fn in_sentence(citation: Str) -> Text { "Subject to {citation}, a grant is paid." }

fn is_listed(text: Str, lapsed: Str) -> Bool {
  findings = with_lapsed(lapsed).findings(in_sentence(text))
  findings.doubts.map(doubt => doubt.section) == [cite("7 § 1")]
    or is_flagged_for(findings.flags, lapsed)
}

fn is_only_flagged(text: Str, lapsed: Str) -> Bool {
  findings = with_lapsed(lapsed).findings(in_sentence(text))
  findings.doubts.is_empty() and is_flagged_for(findings.flags, lapsed)
}

// The start of a citation, and the title that it means.
fn each_start() -> (Text, Text) {
  (start, title) = each(("§", "7"), ("12 §", "12"), ("12 U.S.C. §", "12"))
  (start, title)
}

fn each_subdivision() -> Text {
  each("", "(a-1)(2)", " (a) and (b)", " (relating to grants)")
}

test "a section that's named later in a list" {
  (start, title) = each_start()
  text = "{start} 101{each_subdivision()}{each_list_joiner()}102{each("", "(c) and § 105")}"
  expect is_listed(text, "{title} § 102")
}

test "a section that's inside a range" {
  (start, title) = each_start()
  joiner = each(" through ", " THRU ", " to\n  ", each_dash())
  text = "{start} 101{each_subdivision()}{joiner}{each("", "{start} ")}105"
  expect is_listed(text, "{title} § 102")
}

test "a section that's inside a range that's joined by several words" {
  (start, title) = each_start()
  words = each("through and including", "to and including", "up to", "up to and including")
  joiner = each(copy words, words.upper_ascii(), words.replace(" ", "\n  "))
  text = "{start} 101{each_subdivision()}{each("", ",")} {joiner} {each("", "{start} ")}105"
  expect is_listed(text, "{title} § 102")
}

test "a section that's inside a range, however its code orders such numbers" {
  in_order = each(
    "3 3.01 3.015 3.05 3.1 3.20 3.9 4",
    "3 3.1 3.2 3.05 3.9 3.015 3.20 4",
    "77 77a 77b 77z 77aa 77bb 77aaa 78",
    "77 77a 77aa 77ab 77b 77z 78",
    "9-1A 9-1B 9-1AA 9-2",
  )
  numbers = in_order.words().list()
  joiner = each(" through ", "-")
  for at, lapsed in numbers {
    var cited = "title: 12\n", citing = "title: 7\nsection: 1\nenacted: 2000-01-01\n"
    for number in numbers {
      cited.add("section: {number}\nenacted: 2000-01-01\n")
      if number == lapsed { cited.add("sunset: 2010-01-01\n") }
    }

    for first in numbers[..=at] {
      for last in numbers[at..] { citing.add("  12 §§ {first}{joiner}{last}\n\n") }
    }

    findings = sweep(Code.link([parse_title(citing), parse_title(cited)]), year(2020))
    flagged = findings.flags.sum(flag => flag.cites.size)
    expect flagged + findings.doubts.size == (at + 1) * (numbers.size - at)
  }
}

test "a section that's between two others" {
  (start, title) = each_start()
  opening = each("between ", "what's BETWEEN ", "(Between\n  ", "rules made in 2020 between ")
  expect is_listed("{opening}{start} 101{each_subdivision()} and {start} 105", "{title} § 102")
}

expect is_listed("what lies in 12 BETWEEN § 101 and 12 § 105", "12 § 102")

test "a section that's in a range with no end" {
  (start, title) = each_start()
  text = "{start} 101{each_subdivision()}{each(" et seq.", ", et. seq.", " ff.", " and following")}"
  expect is_listed(text, "{title} § 102")
}

test "a section whose hyphen is typeset as a dash, or ends a line" {
  (start, title) = each_start()
  expect is_listed("{start} 2000e{each("–", "\u{2011}", "-\n  ")}2", "{title} § 2000e-2")
}

test "a section of another title, whatever its code is called" {
  name = each("", " U.S.", " Del.", " Pa.C.S.", " USC", " United States", " Code of Guam")
    + each(" C.", " Ann.", " Code", " Cons. Stat.", " U.S.C.", " Health & Safety Code")
  expect is_listed("12{name}{each(" ", ", ", " (", "\n  ")}§ 101", "12 § 101")
}

expect is_listed(each("the Act—12 Del. C. § 101", "§ 105(12 Del. C. § 101)"), "12 § 101")

test "a section that's cited straight after another" {
  (start, _) = each_start()
  expect is_listed("{start} {each("12", "1-12")}{each(" ", " AND ", " OR\n  ")}§ 101", "7 § 101")
}

test "a section whose title was last named earlier in its paragraph" {
  start = each("12 §", "12 U.S.C. §", "§ 105 and 12 §")
  gap = each(" and ", "(a), ", ". It's read with\n  ", ", 7 § 105 or ", " (but not ")
  expect is_listed("{start} 101{gap}§ 102", each("12 § 102", "7 § 102"))
}

test "a section that's cited after the number of its chapter, part or article" {
  word = each("chapter", "subchapter", "part", "article", "ch.", "art.")
  written = each(copy word, word.upper_ascii(), "(" + word[..1].upper_ascii() + word[1..])
  expect is_listed("{written}{each(" ", "\n  ")}12 {each("", "U.S.C. ")}§ 101", "7 § 101")
}

test "a section whose title is set off by a comma" {
  before = each("", "(", "§ 105 of ", "§ 105(", "§ 105:")
  expect is_listed("{before}12{each(", ", ",", " , ", ",\n  ")}§ 101", "12 § 101")
}

test "a section that's cited after a year, or in a range with a hyphen" {
  expect is_listed(each("what in 2020 § 101 said", "§ 101-105"), "7 § 101")
}

test "a section that's cited with no sign, after a code's initials or a citing word" {
  start = each("12 U.S.C.", "12 U. S. C.", "12U.S.C.", "12 V.S.A.", "Sec.", "secs.", "Tit.12, sec.")
  text = each("", "the Act (") + start + each("", " ", "\n  ") + "101" + each_subdivision()
  expect is_listed(text, if start.contains("12") { "12 § 101" } else { "7 § 101" })
}

test "a section that's cited with no sign, after s., ss. or subsection" {
  opening = each("", "the Act,", "(", "“", "'", "the Act—", "the ‘")
  word = each("s.", "ss.", "subsection ", "Subsections ", "SUBSECTION ")
  expect is_listed("{opening}{word}{each("", " ", "\n  ")}101{each("", "(a)")}", "7 § 101")
}

test "a section that's cited with no sign, after its title and a code's short name" {
  name = each("", "Del. ", "Del.", "Pa. Cons. ", "Del. Code ", "N.Y.\n  ", "Gov't ")
    + each("C.", "Stat.", "Ann.")
  expect is_listed("{each("12", "(12", "2A")} {name}{each("", " ", "\n  ")}101", "12 § 101")
}

test "whole citations in a row are followed, and needn't be checked by hand" {
  (start, title) = each_start()
  text = "§ 101{each_subdivision()}{each_clear_list_joiner()}{start} 102"
  expect is_only_flagged(text, "{title} § 102")
}

test "other words after a citation don't make it a list" {
  rest = each(
    "-based rules",
    " to a lender",
    "(a) through (c)",
    ". 30 days later",
    ", in 2020",
    " up to date",
    " and including § 105",
  )
  expect is_only_flagged("§ 101{rest}", "7 § 101")
}

test "other words before a sign don't put its title in doubt" {
  before =
    each("30 days under", "2020. Under", "(12) Under", "the Banking Act,", "§ 12 See", "part 2 of")
  expect is_only_flagged("{before} § 101", "7 § 101")
}

test "a number and a comma aren't a title unless the files have it, and nor is a section" {
  before = each("July 1, 2026", "5", "112", "12A", "§ 12", "7 § 12")
  expect is_only_flagged("{before}, § 101", "7 § 101")
}

test "other words before a title don't put it in doubt" {
  before = each("each counterpart", "this chapter.", "in part,", "the start.", "such", "art")
  expect is_only_flagged("{before} 12 § 101", "12 § 101")
}

test "a citation doesn't start a range unless it's straight after the word between" {
  (start, title) = each_start()
  before = each("a deal between lenders under", "what lies between.", "inbetween")
  expect is_only_flagged("{before} {start} 101 and {start} 105", "{title} § 101")
}

expect is_only_flagged("2 See A § 101", "7 § 101")

test "other numbers aren't citations" {
  other = each(
    "1 July 2020",
    "10 or 20 days",
    "12 101",
    "$1,000.50",
    "the U.S. 50",
    "Form W-2",
    "12 Days 30",
  )
  expect is_only_flagged("§ 101 and to a limit of {other}", "7 § 101")
}

test "a number after a period isn't cited unless a citing word or a code's name has that period" {
  ending = each(
    each("lenders", "cafés", "the lender's", "the lender’s", "the 1990s", "u.s", "Form S", "SS"),
    each("what's in § 101", "12A", "12 days", "12 Business days", "2020. The Act", "B12 Co"),
  )
  expect is_only_flagged("§ 101 and to a limit of {ending}. 30 more", "7 § 101")
}
