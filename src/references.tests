import ./helpers { cite }
import ./title { evenly_spaced }

// What a text in title 7 cites, out of a few sections.
fn found_in(text: Str) -> Text {
  wanted = ["12 § 101", "12 § 101a", "12 § 3.5", "2 § 9", "2A § 1", "7 § 101", "7 § 2000e-2"]
  finder = Finder.new(wanted.map(written => cite(written))) catch _ { panic("too many") }
  finder.references_in(evenly_spaced(text), "7", Set()).map(cited => "{cited}").join(", ")
}

// Whether the wording alone puts any of the text's citations in doubt.
fn has_doubtful_citation(text: Str) -> Bool {
  phrases_in(text, "7", Set()).any(phrase => phrase.is_doubtful)
}

test found_in {
  "12 § 101"                       => "12 § 101"
  "as 12§101 and 12 § 101a say"    => "12 § 101, 12 § 101a"
  "under 12 § 101(b)(2)."          => "12 § 101"
  "Under 12 § 101. Also 12 § 3.5." => "12 § 101, 12 § 3.5"
  "(12 § 101), “2 § 9” and—2A § 1" => "12 § 101, 2 § 9, 2A § 1"
  "a 12 § 101-based grant"         => "12 § 101"
  "12 § 101 2 § 9"                 => "12 § 101, 2 § 9"
  "12 U.S.C. § 101 and 2 VSA § 9"  => "12 § 101, 2 § 9"
}

test "a citation with no title is of the section's own title" {
  expect found_in(each("§ 101", "see § 101", "In 2012, § 101", "A § 101", "café § 101"))
    == "7 § 101"
  expect found_in("§ 2000e-2") == "7 § 2000e-2"
}

test "part of a longer number isn't a reference" {
  expect found_in(each("12 § 1010", "12 § 101b", "12 § 101.5", "12 § 101-2", "12 § 3.55")) == ""
  expect found_in(each("112 § 101", "12 § 9", "12A § 101", "17 § 101", "§ 2000e")) == ""
}

test "the letters in a number are compared exactly" {
  expect found_in(each("12 § 101A", "2a § 1", "§ 2000E-2")) == ""
}

test "a code's initials may be any capitals" {
  expect found_in("12 {Char(u8(each(65..=90)))}.C. § 101") == "12 § 101"
}

test "a code's initials may be spaced out, wrapped or joined to the title" {
  expect found_in(each("12 U. S. C. § 101", "12 U.S.\nC. § 101", "12U.S.C.§101")) == "12 § 101"
}

test "a citation is the same with or without a space between any two of its parts" {
  (title, section) = each(("12", "101"), ("2A", "1"))
  initials = each("", "U. S. C.", "V. S. A.", "O. S.", "M. R. S. A.")
  var text = each("", "see (") + title
  for part in "{initials} § {section}".words() { text.add(each("", " ", "\n") + part) }

  expect found_in(text) == "{title} § {section}"
}

test "capitals that end a sentence aren't a code's initials" {
  expect found_in(each("under § 2A. § 101", "IN 12 DAYS. A § 101", "12. A. B. § 101")) == "7 § 101"
}

expect found_in("12 PA.C.S. § 101") == "12 § 101"

test "a year before the sign is read as a title, and a hyphen as part of the number" {
  text = each("in 2020 § 101", "12 § 101-105")
  expect found_in(text) == "" and not has_doubtful_citation(text)
}

test "a malformed citation isn't a reference" {
  expect found_in(each("012 § 101", "12x § 101", "12 § 0101", "12 101", "12 §", "")) == ""
}

test "the search takes nothing after two signs for a reference" {
  expect found_in(each("12 §§ 101, 102", "§§ 100-105")) == ""
}

test "the search finds just the first section of a list or a range after one sign" {
  text = "12 § 101" + each(" and 101a", ", 102", "–105", " through § 105", " et seq.")
  expect found_in(text) == "12 § 101"
}

test "a citation whose title may be misread is doubtful" {
  (text, read) = each(
    ("12 Del. C. § 101", "7 § 101"),
    ("12 U.S. Code § 101", "7 § 101"),
    ("§ 12 AND § 101", "12 § 101"),
  )

  expect found_in(text) == read and has_doubtful_citation(text)
}

test "a citation with no sign is read as a phrase, and not by the search" {
  text = each("(12 U.S.C. 101)", "Sec.101", "Section 101 of this title", "(sec. 101)")
  expect phrases_in(text, "7", Set()).flat_map(phrase => phrase.items) == [Item { first: "101" }]
  expect found_in(text) == "" and not has_doubtful_citation(text)
}

test "each citing word opens a citation before a number, in any case, and not before a word" {
  word = each(
    "section",
    "sections",
    "subsection",
    "subsections",
    "sec",
    "secs",
    "title",
    "titles",
    "tit",
  )
  written = each("", "see ", "(") + each(copy word, word.upper_ascii()) + each("", ".")
  expect phrases_in("{written} {each("101 and 102", "9")}", "7", Set()).size == 1
  expect phrases_in("{written} of 102", "7", Set()).is_empty()
}

test "a citing word's period decides whether it's followed" {
  (followed, doubtful) =
    each(("section", "section."), ("sections", "sections."), ("sec.", "sec"), ("secs.", "secs"))
  expect not has_doubtful_citation("{followed} 101") and has_doubtful_citation("{doubtful} 101")
}

test "a title in words is doubtful, even before a section sign" {
  expect has_doubtful_citation(each("in title 12", "title 12 § 101", "tit. 12, § 101"))
}

test "other text isn't doubtful" {
  expect not has_doubtful_citation(
    each("", "12 § 101 and § 5", "subsection (2)", "this section ends")
  )
}

test "a finder of nothing finds nothing" {
  expect Finder.new([]).references_in("12 § 101", "12", Set()).is_empty()
}

test "any citation is found where it's printed" (cited: Citation, other: Citation) {
  finder = Finder.new([cited, other])
  expect finder.references_in("See {cited}, and ({other}).", "1", Set()) == [cited, other]
}

test "any text can be read, wherever its signs fall" (pieces: List<Text>) {
  paragraph = evenly_spaced(pieces.join("§"))
  expect has_doubtful_citation(paragraph) succeeds
}
