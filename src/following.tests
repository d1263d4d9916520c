// What a text in title 7 is flagged for when every section has lapsed, and whether it's left to be
// checked by hand.
import unicode
import ./two_titles { numbers, outcome }
import ./wordings { each_dash, each_list_joiner, each_plural, each_range_joiner }

test "a title after the number is the citation's, and the section's own isn't cited" {
  aside = each("", "(a)(1)", " (relating to grants)", "(a) and (b)", "(a) through (c)")
  expect outcome("§ 101{aside} {each("of title", "OF TITLE", "of\n  Title")} 12.") == "12:101"
}

test "of this and any word is the section's own title, whatever else the paragraph cites" {
  own = "§ 101 {each("of this title", "OF THIS Act", "of this sub-part")}"
  expect outcome(each("12 § 100 and {own}", "{own} and § 100 of title 12")) == "7:101 12:100"
}

test "titles that agree are followed" {
  expect outcome(each("12 § 101 of title 12", "12 U.S.C. § 101 of title 12")) == "12:101"
  expect outcome(each("7 § 101 of this title", "§ 101 of title 7")) == "7:101"
}

test "titles that disagree are checked by hand, and the sign is read alone" {
  expect outcome(each("12 § 101 of title 7", "12 § 101 of this title")) == "12:101 ?"
}

test "any other of is checked by hand, and the sign is read alone" {
  rest = each(
    "the Banking Act",
    "title 99",
    "title 12a",
    "title 12.5",
    "titles 12 and 7",
    "title XII",
    "thistle",
    "this",
    "",
    "title 12 of the Banking Act",
    "title 12 or 7",
    "title 12 et seq.",
  )
  expect outcome("§ 101{each("", "(a)")} of {rest}") == "7:101 ?"
}

test "an of that isn't straight after the number isn't the citation's" {
  expect outcome("§ 101{each(", of course", " and of the Act", " offers", ". Of these")}")
    == "7:101"
  expect outcome("§ 101 and of title 12") == "7:101 ?"
}

test "a sign with no title is checked by hand near another title" {
  expect outcome(each("§ 101 or § 100 of title 12", "§ 100 of title 12, or § 101"))
    == "7:101 12:100 ?"
  expect outcome("§ 101 or § 100 of title 7") == "7:100 7:101"
  expect outcome("§ 101 or 12 § 100") == "7:101 12:100"
}

test "the title that ends one citation is doubtful as the next one's" {
  expect outcome("§ 100 of title 12 AND § 101") == "12:100 12:101 ?"
  expect outcome("§ 100 of title 12, § 101 of this title") == "7:101 12:100 ?"
}

test "a word works as a sign" {
  word = each("section ", "SECTION ", "Section\n  ", "sec. ", "Sec.", "SEC. ", "s. ", "s.")
  expect outcome("{word}101{each("", "(a)", " of this chapter")}") == "7:101"
  expect outcome("{word}101 of title 12") == "12:101"
}

test "a title and its initials need no sign when each initial has its period" {
  expect outcome("12{each(" U.S.C. ", "U.S.C.", " U. S. C. ", " V.S.A.\n  ")}101") == "12:101"
  expect outcome("12 {each("USC", "USC.", "U.S.C", "PA.C.S.", "U..S.", "Del. C.", ".")} 101") == "?"
}

test "other words are checked by hand" {
  word = each("subsection", "sub-section", "Sub-Section", "sec", "section.", "title", "tit.")
  expect outcome("{word} 101") == "?"
  expect outcome("section 101 of this title, under title 12") == "7:101 ?"
}

test "a citation in words that's in doubt raises no flag" {
  before = each(
    "12",
    "7",
    "12 U.S.C.",
    "12 Del. C.",
    "12,",
    "chapter 5",
    "between",
    "under title 12 or",
    "12 USC 5 or",
    "12 Del. C. 5 or",
  )
  after = each(" of the Act", " et seq.", " 105", "0000", " or chapter 5 of title 12")
  expect outcome("{before} section 101") == "?"
  expect outcome("section 101{after}") == "?"
  expect outcome("{each("chapter", "between")} 12 U.S.C. 101") == "?"
}

test "a section that's cited in words isn't the next citation's title" {
  start = each("section 12", "Sec.12", "7 U.S.C. 12")
  expect outcome("{start}{each(", ", " Banking Act ")}{each("§", "section")} 101") == "7:12 7:101"
  expect outcome("{start} AND § 101") == "7:12 12:101 ?"
  expect outcome("{start} AND SECTION 101") == "7:12 ?"
}

test "a citation in brackets is read for itself" {
  expect outcome("section 101 (as in 7 U.S.C. 100) of title 12") == "7:100 12:101"
  expect outcome("section 101 (as in subsection 5) of title 12") == "12:101 ?"
  expect outcome("section 101 (as in section 5) of title 12") == "12:101 ?"
}

test "each number in a list is cited" {
  joiner = each_list_joiner()
  start = each(each_plural(), "§ ", "section ")
  expect outcome("{start}99{joiner}101{joiner}105") == "7:99 7:101 7:105"
}

test "brackets in a list are skipped" {
  aside = each("(a)(1)", " (relating to 12 grants)", "(a), (b)", "(a) through (c)", "(a)-(c)")
  expect outcome("section 99{aside}, 101{aside}, or 105{aside} of title 12")
    == "12:99 12:101 12:105"
}

test "a title covers the whole list" {
  list = "100{each_list_joiner()}101"
  text = each("12 § {list}", "12 U.S.C. §§ {list}", "12 U.S.C. {list}", "SECS. {list} OF TITLE 12")
  expect outcome(text) == "12:100 12:101"
}

test "a number that's the next citation's title ends the list" {
  list = "§§ 99 and 100{each(", ", " and ", " AND ")}12"
  expect outcome("{list} {each("§", "U.S.C. §", "U.S.C.", "ORS §")} 101") == "7:99 7:100 12:101"
  expect outcome("{list} {each("section", "USC", "Del. C.")} 101") == "7:99 7:100 ?"
}

test "a number that may be in the list or be the next citation's title is checked by hand" {
  expect outcome("§§ 99 and 12, § 101") == "7:12 7:99 7:101 ?"
  expect outcome("§§ 99 AND 12 OR § 101") == "7:12 7:99 12:101 ?"
}

expect outcome("§ 101, 15 days after notice") == "7:15 7:101"
expect outcome("§ 101 of this chapter 15 days after notice") == "7:101"

test "a list that's in doubt raises only the flag that its one sign would" {
  list = each(
    "100, 101 and 102",
    "100, 102 and 101",
    "100 and 101 of the Act",
    "100 and 101 et seq.",
    "100 and 101 105",
    "100 of title 12 and 101",
    "100 of this title, 101",
    "100 (as in (a) or (b)) and 101",
    "100 and 101 (as in (a)) of title 12",
  )
  expect outcome("§ {list}") == "7:100 ?"
  expect outcome("{each("§§", "sections", "section")} {list}") == "?"
}

test "brackets that hold brackets are no cause for doubt if the citation ends there" {
  expect outcome("section 101 (as in section 5(a)) and the rest") == "7:5 7:101"
}

test "a plural that names just one section is checked by hand" {
  rest = each("", "(a) and (b)", "(a) and 101(b)", " as well as 105")
  expect outcome("{each_plural()}101{rest}") == "?"
}

expect outcome(each("§§§ 100, 101", "between sections 100 and 101", "secs 100 and 101")) == "?"

const from_100_to_105 = "12:100 12:101 12:101a 12:104.5 12:105"

test "a range cites its ends and what's between them, in its title alone" {
  joiner = each(each_range_joiner(), each_dash())
  (start, end) = each(("12 § ", ""), ("12 U.S.C. ", ""), ("sections ", " of title 12"))
  expect outcome("{start}100{each("", "(a)")}{joiner}105{end}") == from_100_to_105
}

test "all that Unicode calls dash punctuation reads as an em dash does" {
  text = each("§ 100 — 105", "§§ 99, 100(a)—105", "section 100—section 105", "§ 100—(a) 105")
  for range in (unicode.category_ranges("Pd") else panic("no such category")).chunks(2) {
    for code in range[0]..=range[1] {
      dash = Char.of(u32(code)) else panic("not a character")
      expect outcome(text.replace("—", "{dash}")) == outcome(text)
    }
  }
}

test "a range's second end may repeat the sign and the title" {
  joiner = each(" through ", " TO ", " Up To ", "–")
  text = each(
    "12 § 100{joiner}{each("§", "12 §", "12 U.S.C. §", "12 U.S.C.", "section")} 105",
    "section 100{joiner}{each("§", "sec.", "12 §")} 105 of title 12",
    "section 100 of title 12{joiner}section 105 of title 12",
  )
  expect outcome(text) == from_100_to_105
}

test "inclusive is read as it is in brackets, with or without commas" {
  start = each("§§ 99 to 100", "SECTIONS 99–100", "section 100(a) through (c)", "§ 100")
  word = each(" inclusive", ", inclusive", ", inclusive,", " INCLUSIVE,", ",Inclusive,")
  rest = each(
    " apply",
    " and 105",
    " AND SECTION 105",
    " of title 12",
    " of the Banking Act",
    " through 105",
    " et seq.",
    " as well as 105",
  )
  expect outcome("{start}{word}{rest}") == outcome("{start} (inclusive){rest}")
}

expect outcome("§§ 5 to 10, inclusive, 99 to 100, inclusive, 105")
  == "7:5 7:5-5 7:10 7:99 7:100 7:105"

expect outcome("section 100 {each("to 101 inclusive", "through, inclusive,")} 105") == "?"
expect outcome("section 100, inclusively of the rest") == "7:100"

test "the commas around and including change nothing" {
  words = "{each("through", "thru", "to", "up to")}{each("", ",")} and including{each("", ",")}"
  joiner = each("", ",") + " " + each(copy words, words.upper_ascii())
  expect outcome("12 § 100{joiner} {each("", "§ ", "section ")}105") == from_100_to_105
  expect outcome("§§ 5, 99{joiner} § 100") == "7:5 7:99 7:100"
}

fn each_conjunction() -> Text {
  each(
    " and",
    ", or",
    " and/or",
    " NOR",
    ", as well as",
    " through",
    ", up to",
    " to and including",
  )
}

test "no citation is followed in part when it goes on to a number within three words" {
  start = each("section 100", "§§ 99, 100(a) or (b)", "ss. 99–100", "s. 100 of title 12")
  gap = each(" also", ", if applicable,", "—if so applicable—", " (if applicable) also", " e.g.")
  expect outcome("{start}{each_conjunction()}{gap} 105") == "?"
}

expect outcome("§ 100{each("", "(a)")} as well as 105") == "7:100 ?"

test "a number that's further on, or is another citation's, is no cause for doubt" {
  rest =
    each(" is then repaid within 15 days", " also Sec.100 in 15 days", " also 7 § 100", " item (2)")
  expect outcome("section 100{each_conjunction()}{rest}") == "7:100"
  expect outcome("section 100{each(" orders", " totals", "(a) or (b) within", "-based")} 15 days")
    == "7:100"
}

test "a list may hold ranges" {
  text = each("§§ 5, 99 to 101 and 105a–1010", "SECTIONS 5 AND 99 TO 101 AND 105a THRU 1010")
  expect outcome(text) == "7:5 7:99 7:100 7:101 7:105a 7:300-1 7:300-2 7:300-3 7:1010"
}

expect outcome("§ 100 of this title to § 101 of this title") == "7:100 7:101"
expect outcome("sections 10 to 12, section 101") == "7:10 7:10-15 7:12 7:101"
expect outcome("§ 100 THROUGH § 101 and section 5") == "7:5 7:100 7:101"
expect outcome("section 100(a) through 100(c)") == "7:100"
expect outcome("under section 100— (a) section 105 applies") == "7:100 7:105"

test "a range that's in doubt raises only the flags that its signs would" {
  rest = each(
    "to 106",
    "to 99",
    "to 101 to 105",
    "to 105 et seq.",
    "to 105 of the Act",
    "to 105 and 106",
    "to subsection 105",
    "to 7 section 105",
    "to 12 U.S.C. 105",
    "of title 12 to 105",
    "of title 12 to section 105 of this title",
    "through (and including) {each("", "section ")}105",
    "through, 105",
  )
  expect outcome("§ 100 {rest}") == "7:100 ?"
  expect outcome("section 100 {rest}") == "?"
}

expect outcome(each("12 § 100 to 7 § 105", "12 § 100 to § 105 of this title")) == "7:105 12:100 ?"
expect outcome("section 105 to section 100") == "?"
expect outcome("between section 100 and section 105") == "7:105 ?"
expect outcome(each("sections 100 to 100", "section 5–5")) == "?"

test "after a plural, a hyphen is a range or part of a number, whichever the files allow" {
  plural = each_plural()
  expect outcome("{plural}100-105 of title 12") == from_100_to_105
  expect outcome("{plural}300-1-300-3") == "7:300-1 7:300-2 7:300-3"
  expect outcome("{plural}300-1 and 300-3") == "7:300-1 7:300-3"
  expect outcome("{plural}5, 99-100(a) and 300-2 to 300-3") == "7:5 7:99 7:100 7:300-2 7:300-3"
}

test "a hyphen with two readings, or none, is checked by hand" {
  number = each("10-15", "5-5", "100-106", "105-100", "99-100-101", "99-100 to 105")
  expect outcome("{each_plural()}{number} and 1010") == "?"
}

test "a hyphen is only part of a number where there's no plural" {
  expect outcome("{each("§", "section", "7 U.S.C.")} 100-105") == "?"
  expect outcome("{each("§", "section", "7 U.S.C.")} 10-15") == "7:10-15"
}

expect outcome("§§ 300-1") == "?"
expect outcome("§§ 10–15") == "7:10 7:10-15 7:12 7:15"

test "a hyphen that would run backward as a range has only the one reading" {
  expect outcome("§§ 15-5 and 1010") == "7:15-5 7:1010"
}

test "a range raises exactly the flags that citing each section in it would" {
  (first, last) = (each(0..numbers.size), each(0..numbers.size))
  range = outcome("section {numbers[first]}(a) through {numbers[last]} of title 12")
  if first > last or numbers[first..=last] == ["5"] {
    expect range == "?"
  } else {
    expect range == outcome(numbers[first..=last].map(number => "12 § {number}").join(". "))
  }
}

test "a long row of citations with no spaces in them is read in good time" {
  expect outcome("Sec.101, ".repeat(20_000)) == "7:101"
  expect outcome("12 Sec.100, § 101") == "7:101 ?"
}
