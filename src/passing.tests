// What's passed over as another code's, and what isn't, in a code whose sections have all lapsed.
import ./code { Code }
import ./helpers { flag_of, year }
import ./references { CodeName }
import ./sweep { sweep }
import ./title { parse_title }
import ./two_titles { outcome }
import ./wordings { each_dash, each_list_joiner, each_plural, each_range_joiner }

const names: List<CodeName> = ["U.S.C.", "Fed. Reg.", "CFR", "Laws of the Nation"]

fn named(text: Str) -> Text { outcome(text, names) }

test "a citation is passed over with a sign, a word for one or neither" {
  sign =
    each("", "§ ", "section ", "Sec.", "s. ", "sec ", "subsection ", "Sub-section ", each_plural())
  expect named("under {each("12", "7", "42")} {each(names)} {sign}{each("101", "9999(a)")}.") == ""
}

test "a whole list or range is passed over" {
  joiner = each(each_list_joiner(), each_range_joiner(), each_dash())
  expect named("12 {each("U.S.C. §", "U.S.C. sections", "Laws of the Nation")} 100{joiner}105")
    == ""
}

test "a range is passed over if its second end repeats the name, or has a sign after through" {
  joiner = each(" through ", " TO ", " Up To ", "–", "–2 through ", " through (and including) ")
  first = "12 {each("U.S.C. §", "Laws of the Nation")} 100{joiner}"
  expect named("{first}{each("12 U.S.C. §", "12 U.S.C.", "15 Laws of the Nation")} 105") == ""

  is_through = joiner.contains("through")
  expect named("{first}{each("§", "section")} 105") == if is_through { "" } else { "?" }
  expect named("{first}12 § 105") == if is_through { "" } else { "12:105 ?" }
}

test "what would put a citation of this code in doubt makes no difference" {
  rest = each(
    " et seq.",
    " and following",
    " to 99",
    " to 101 to 105",
    "-105",
    " 105",
    " (as in (a)) and 101",
    " of the Banking Act",
    " of title 7",
  )
  expect named("{each("", "between ", "chapter ")}12 U.S.C. § 100{rest}") == ""
}

test "spaces count neither in the name nor in the text" {
  name = each("Fed. Reg.", "Fed.Reg.", "F e d .  R e g . ")
  written = each("Fed. Reg.", "Fed.Reg.", "Fed.\n  Reg.", "Fed .\u{a0}R eg.")
  expect outcome("12{each("", " ")}{written}{each("", " ")}{each("", "§")}101", [name]) == ""
}

test "a name that wasn't given is read as it is without the option" {
  name = each(
    "USC",
    "U.S.C",
    "U.S.C.A.",
    "U. S. C. A.",
    "U.S.C. App.",
    "A.U.S.C.",
    "u.s.c.",
    "CFR.",
    "Fed.",
    "Reg.",
  )
  text = "12 {name} {each("§ ", "section ", "")}101"
  expect named(text) == outcome(text)
}

test "a citation is passed over only if the name is straight after a title" {
  text = each("U.S.C. § 101", "12, U.S.C. § 101", "12 of the U.S.C. § 101", "12 U.S.C. title 5")
  expect named(text) == "?"
}

expect named("12CFR § 101") == ""

test "a citing word that ends a name is part of that name" {
  name: CodeName = each("Soc. Sec.", "Land Titles")
  expect outcome("12 {name} 101", [name]) == ""
}

test "a citation of this code beside another code's is still followed" {
  other = "12 {each("U.S.C. § 100", "Laws of the Nation 100", "U.S.C. §§ 100, 105")}"
  joiner = each(", ", " and ", "; ", ". See ")
  own = each("12 § 101", "12 V.S.A. 101", "section 101 of title 12")
  expect named(each("{other}{joiner}{own}", "12 § 101{joiner}{other}")) == "12:101"
  expect named("§ 101 ({other})") == "7:101"
}

test "a citation with no title is checked by hand after another code's, whatever its title" {
  other = "{each("7", "12")} U.S.C. § 100"
  expect named("{other} and § 101") == "7:101 ?"
  expect named("{other} and section 101") == "?"
  expect named("{other} and section 101 of this title") == "7:101"
}

test "a range from this code to another is checked by hand, and flagged only for its first sign" {
  expect named("{each("§", "7 §")} 100 to 7 U.S.C. § 105{each("", " through § 1010")}") == "7:100 ?"
}

test "what may be this code's section after another code's and a range's word is checked by hand" {
  start = "{each("7", "42")} {each("U.S.C. §", "Laws of the Nation")} 100{each(" to ", "—")}"
  second = each(
    "{each("§", "section")} 101 {each("of this title", "and 105 of this title", "of title 12")}",
    "{each("§", "section")} 99",
    "{each("7", "12")} {each("V.S.A. §", "V.S.A.", "Del. C. §")} 101",
  )
  expect named(start + second) == "?"
  expect named("{start}12 § 101") == "12:101 ?"
}

// The start of a citation of U.S.C., and any way of going on from it to a § 101.
fn each_way_to_101() -> Text {
  start = each("42 U.S.C. § 5", "12 U.S.C. 5(a)", "§§ 5 and 10 of title 12 U.S.C.")
  joiner = each(
    " and",
    ", 99 to",
    " through section",
    " et seq. and",
    " ff. to",
    " to 10, inclusive, or",
    " or, if applicable,",
    " as well as 99 and also 100,",
    "",
  )
  each("{start}{joiner} 101", "title 42 U.S.C. {each("Section", "§")} 101")
}

test "naming another code never hides a citation that says of this" {
  rest = each("", "(a)", ",", " et seq.", ", et seq.,", " to 105, inclusive,", " of chapter 5")
  expect named("{each_way_to_101()}{rest} of this title") == "?"
}

test "of this counts in a citation's brackets too, unless they hold a citation of their own" {
  (start, end) = each(("42 U.S.C. § 5", ""), ("§§ 5", " and 10 of title 12 U.S.C."))
  expect named("{start} (and 101 {each("of this", "OF THIS")} title){end}") == "?"
  expect named("{start} (and section 101 of this title){end}") == "7:101"
}

test "naming another code never hides a citation that ends with a name that wasn't given" {
  name = each("title 12 V.S.A.", "12 Del. C.", "title 12, Vermont Statutes", "the Revised Code")
  expect named("{each_way_to_101()} of {name}") == "?"
}

test "naming another code never hides a citation that starts with a name that wasn't given" {
  start = each("12 V.S.A. §", "12 V.S.A.", "12 Del. C. §", "12 USC section", "R.C. §")
  rest = each("", " and 105", " through § 105", " to section 105", " et seq.")
  expect named("{start} 101{rest} of {each("title ", "")}12 U.S.C.{each("", " chapter 5")}") == "?"
}

test "words after another code's citation that name nothing of this code's change nothing" {
  rest = each(
    " or of this title",
    " or any part of this title",
    " and within 30 days",
    " of the United States Housing Act",
    " of the Laws of the Nation",
    " and also section 5 of title 12 CFR",
  )
  expect named("12 U.S.C. § 100{rest}") == ""
}

test "two signs are passed over only if each has the name, or through joins them" {
  joiner = each(" to ", " UP TO ", "–", " - ", " to and including ", " through 101 to ")
  through = each(" through ", ", THRU ", " through, and including, ", " to 101 through ")
  (first, second) = each(
    ("12 U.S.C. § 100", "§ 105"),
    ("12 U.S.C. 100", "section 105"),
    ("section 100 of title 12 U.S.C.", "sec. 105 of title 12"),
    ("§ 100", "§ 105 of title 12 U.S.C."),
  )
  expect named("{first}{joiner}{second}") == "?" and named("{first}{through}{second}") == ""
  expect named("12 U.S.C. § 100{joiner}{each("12 U.S.C. § 105", "§ 105 of title 12 U.S.C.")}") == ""
}

expect named("§ 101 of title 42 {each(names)} {each("§ ", "section ", "")}1983") == "?"

expect named("12CFR § 100 to 7 § 101") == "7:101 ?"
expect named("42 U.S.C. § 300z through § 300aa") == ""
expect named("12 U.S.C. § 100 through § 105 {each("of title 12", "of the Banking Act")}") == ""

test "a sign that's set off from another code's name raises no flag, but is checked by hand" {
  expect named("12 {each(names)}{each(", ", " (")}{each("§", "section")} 101") == "?"
  expect named("12 {each(names)}{each(", ", " (")}101") == ""
}

// Ways to cite a § 101, with a sign or a word for one.
fn each_citation() -> Text {
  each("§ 101", "section 101(a)", "§§ 100, 101", "§ 100 through § 101", "§ 101 et seq.")
}

fn each_part() -> Text {
  each(
    " part 60",
    " Part 12",
    ", ch.5-A",
    " pt. 60.1, subpart IV",
    " (2018)",
    " (2012 Supp. 5)",
    " title 12 (Supp. V)",
  )
}

test "a title that has a named code after it is never a section, whatever follows" {
  start = each("section 101 and", "§ 101,", "§ 101 to", "§ 101", "s. 101 of this title or also")
  title = each("12 ", "12", "15-A ", "10.5 ")
  rest = each("", " part 1910", " Part 1910", " Appendix A", " (2018)", ", as amended")
  expect named("{start} {title}{each(names)}{rest}") == "7:101"
}

test "a sign after a named code's part or brackets raises no flag, but is checked by hand" {
  name = each("12 U.S.C.", "7CFR", "the Laws of the Nation")
  expect named("{name}{each_part()}{each(" ", ", ", " (")}{each_citation()}") == "?"
}

test "each word for a part counts after a name, but only a few put a title in doubt" {
  word = each(
    each("part", "subpart", "pt", "subpt", "chapter", "subchapter", "ch", "subch"),
    each("article", "art", "subtitle", "division", "div"),
  ) + each("", ".")
  expect named("12 CFR {word} 5, § 101") == "?"

  is_doubtful = word is "part" | "chapter" | "subchapter" | "ch." | "article" | "art."
  expect named("{word} 12 § 101") == if is_doubtful { "12:101 ?" } else { "12:101" }
}

test "a name with no title, or an ill-formed one, raises no flag, but is checked by hand" {
  before = each("", "Under ", "the Act. ", "(", "12, ", "17-A ", "12a ", "012 ", "2.12 ", "1 OR ")
  expect named("{before}{each(names)} {each_citation()}") == "?"
}

expect named("the U.S. Laws of the Nation § 101") == "?"

test "a name that comes last, apart from a title, raises no flag, but is checked by hand" {
  cited = each(each_citation(), "12 § 101", "§ 100 or, if applicable, 101")
  link = each(
    ", ",
    " (",
    ", of the ",
    " of title 12, ",
    " of 12, ",
    " of the ",
    " of part 5 of title 12 of the ",
  )
  expect named("{cited}{link}{each(names)}{each("", ", as amended")}") == "?"
}

test "a citation of this code that only stands near a name is still followed" {
  other = "12 {each(names)}{each(" part 60", " (2018)")}"
  text = each(
    "{other}{each("; ", ". ", " and ", " and any part of ", ", 7 ")}§ 101",
    "§ 101{each(", ", " and ", " of this title, ")}{other}",
    "§ 101{each(" and the", " of this title,", ", unlike")} {each(names)}",
  )
  expect named(text) == "7:101"
  expect named("section 101, {each(names)} § 5") == "7:101 ?"
}

test "the end of a longer name isn't a name with no title" {
  text = "{each("U. S. C.", "U.S.C.", "NYCFR", "12 Del. CFR")} § 101"
  expect outcome(text, ["S.C.", "CFR"]) == outcome(text)
}

test "a long row of citations is read in good time when names are given" {
  piece = each(
    "(part 5, s. 101) ",
    "(§ 101) ",
    "PART 5 ",
    "5 AND 5 ",
    "CFR (a) § 101 ",
    "of title 12 ",
    "s.5-",
    "to § 5 of title 12 ",
  )
  expect named("§ 5 {piece.repeat(20_000)}") succeeds
}

test "a number that ends one citation is doubtful as another code's title" {
  expect named("§ 12 U.S.C. § 101") == "?"
  expect outcome("§ 12 OR § 101", ["OR"]) == "?"
  expect outcome("§ 12 OR 101", ["OR"]) == "7:12 7:101 ?"
}

test "the letter of a title in the files isn't a code's name" {
  citing =
    "title: 7\nsection: 1\nenacted: 2000-01-01\n  See 2A {each("§ 1", "U.S.C. § 5, 2A § 1")}."
  cited = "title: 2A\nsection: 1\nenacted: 2000-01-01\nsunset: 2010-01-01"
  code = Code.link([parse_title(citing), parse_title(cited)])
  findings = sweep(code, year(2020), other_codes: ["A", "U.S.C."])
  expect findings.flags == [flag_of("7 § 1", [("2A § 1", 4)])] and findings.doubts.is_empty()
}

test "the name may follow a title that comes after the number" {
  cited = each(
    "§ 101",
    "section 101(a)",
    "sections 100, 101 and 9999",
    "§ 100 through § 105",
    "§ 101 et seq.",
    "12 § 101",
    "chapter 5",
  )
  title = "{each("title 12 ", "TITLE 12", "12 ")}{each(names)}"
  expect named("{cited} of {title}{each("", ", as amended", ". It applies")}") == ""
}

test "the word title before another code's title needs no checking by hand" {
  rest = each("", " § 101", " Section 101", " Sec. 101", " 101", " applies")
  expect named("{each("title", "Tit.")} 12 {each(names)}{rest}") == ""
}

test "a name after the last title has to be whole, and in the same sentence" {
  name = each(
    " U.S.C.A.",
    " U. S. C. A.",
    " U.S.C. App.",
    " USC",
    " CFRs",
    " CFR.A.",
    " Laws of the Nation Annotated",
    ". CFR",
  )
  text = "{each("§ 101 of title", "§ 101 of", "title")} 12{name}"
  expect named(text) == outcome(text) and named(text) != ""
}

expect named("the effect on § 101 of 42 U.S.C. § 1983") == "7:101 ?"
expect named("§§ 5 and 99 et seq. of 12 Laws of the Nation\n  See 12 § 101") == "12:101"
expect named("§ 101 of title 12 U.S.C. The rest is void.") == ""
expect named("section 100 of title 12 U.S.C. to section 105 of title 12 U.S.C.") == ""
expect named("§ 101 or § 100 of title {each("7", "12")} U.S.C.") == "7:101 ?"
expect named("§ 101 or chapter 5 of title {each("7", "12")} U.S.C.") == "7:101 ?"

test "a citation that gives the name last is checked by hand if its titles disagree" {
  expect named("§ 100 of this title {each("and", "to §")} 105 of title {each("7", "12")} CFR")
    == "?"
  expect named("7 § 100 to § 105 of title 12 CFR") == "7:100 ?"
}

test "another code's list goes on after an open end, but no range does" {
  expect named("12 U.S.C. §§ 5 et seq.{each(", 99 AND 100", " and 100 through § 105")}") == ""
  expect named("12 U.S.C. § 5 et seq. to § 101") == "7:101 ?"
}
