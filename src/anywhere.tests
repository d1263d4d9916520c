// Each way of citing that README.md gives counts wherever in a section's text it stands, and
// whatever its numbers are.
import ./citation { Citation }
import ./helpers { cite, is_flagged_for }
import ./two_titles { TwoTitles }

// In these, # stands for a title's number and @ for a section's.
const printed_forms: List<Text> = ["# § @", "# § @(a)", "# U.S.C. § @"]

const range_form = "section 100 and @ through @(c) of title #"

// These raise no flag when they're in doubt, as they may be straight after another citation.
const worded_forms: List<Text> = [
  "# U.S.C. @",
  "§ @ of title #",
  "section @ of title #",
  "s. @ of title #",
  "# § 100, @",
  range_form,
  "section 100 and @ of title #",
]

const followed_forms = printed_forms + worded_forms

const by_hand_forms: List<Text> = [
  "§§ @-105",
  "# § 100, @ and 7777",
  "sections @ of title #",
  "# § @ through 7777",
  "§ 7777 up to § @",
  "§ 100 through and including # § @",
  "between § @ and § 100",
  "§ @ et seq.",
  "# section @",
  "section @ of the Banking Act",
  "# § @ of this title",
  "title #",
  "subsection @(a)",
  "ss. @-105",
  "# USC @",
  "# Del. C. @",
  "# Del. C. § @",
  "§ # AND § @",
  "chapter # § @",
  "#, § @",
  "# § 100 and § @",
  "# § @-105",
  "in 20# § @",
]

// The forms mean 7777 and 105 as sections that aren't in the files.
fn written(form: Str, title: Str, section: Str) -> Text {
  form
    .replace("7777", unused("7777", [title, section]))
    .replace("105", unused("105", [title, section]))
    .replace("#", title)
    .replace("@", section)
}

fn unused(number: Str, used: [Str]) -> Text {
  if used.has(number) { unused("{number}0", used) } else { number }
}

// Only this section has lapsed, and the text is in another title.
fn with_lapsed_elsewhere(title: Str, section: Str) -> TwoTitles {
  TwoTitles {
    citing: cite(if title == "777" { "778 § 100" } else { "777 § 100" }),
    other_title: title,
    numbers: Set.of([section, title, "100"]).map(number => "{number}"),
    lapsed: :only(cite("{title} § {section}")),
  }
}

fn is_flagged(text: Str, title: Str = "12", section: Str = "101") -> Bool {
  is_flagged_for(with_lapsed_elsewhere(title, section).findings(text).flags, "{title} § {section}")
}

fn is_checked_by_hand(text: Str, title: Str = "12", section: Str = "101") -> Bool {
  with_lapsed_elsewhere(title, section).findings(text).doubts.size == 1
}

// Text that lists nothing by itself: none, or many words, numbers, signs, lines or paragraphs.
fn each_filler() -> Text {
  each("", "It's due. ", "In 30 days it's due. ", "Under § 100 it's due. ", "Then\n  ", "So.\n\n  ")
    .repeat(300)
}

fn each_place(citation: Str) -> Text {
  filler = each_filler()
  each(filler + citation, "{citation} applies. {filler.replace("§", "777 §")}")
}

test "a citation is followed wherever it stands" {
  expect is_flagged(each_place(written(each(followed_forms), "12", "101")))
}

test "a doubtful citation is checked by hand wherever it stands" {
  expect is_checked_by_hand(each_place(written(each(by_hand_forms), "12", "101")))
}

test "a citation counts whatever joins it to the words around it" {
  (word, joiner) = (each("it", "the Act", "§ 100"), each(" ", ", ", "—", "(", "[", ":", "/", "“"))
  for form in printed_forms {
    expect is_flagged("{word}{joiner}{written(form, "12", "101")}{joiner}{word}")
  }

  for form in worded_forms {
    text = "{word}{joiner}{written(form, "12", "101")}{joiner}{word}"
    expect is_flagged(text) or (word == "§ 100" and is_checked_by_hand(text))
  }

  for form in by_hand_forms {
    expect is_checked_by_hand("{word}{joiner}{written(form, "12", "101")}{joiner}{word}")
  }
}

test "the text around those citations isn't what lists them" {
  expect not is_checked_by_hand(each_place("12 § 101"))
}

test "a citation is followed however far apart its parts are" {
  text = each(
    "12 § 100{"(a)".repeat(300)} and 101",
    "12 § 100 ({"very ".repeat(300)}long) through § 101",
    "§§ {"100, ".repeat(300)}101 of title 12",
  )
  expect is_flagged(text) and not is_checked_by_hand(text)
}

test "a citation is checked by hand however far apart its parts are" {
  text = each(
    "§ 100{"(a)".repeat(300)} and 7777",
    "§ 100 ({"very ".repeat(300)}long) through § 7777",
    "12 {"Long ".repeat(300)}Ann. {each("", "§ ")}101",
    "12 § 100 applies. {"So does 777 § 100. ".repeat(300)} So does § 101.",
  )
  expect is_checked_by_hand(text)
}

fn puts_order_in_doubt(number: Str) -> Bool {
  number.contains(".0")
    or number.bytes
      .chunks_by(byte => byte.is_letter())
      .any(run => run[0].is_letter() and run.size > 1)
}

fn check_every_form(title: Str, section: Str) {
  // The title's number is one of its sections' too.
  has_disputed_order = (puts_order_in_doubt(section) or puts_order_in_doubt(title))
    and not section.bytes.all(byte => byte.is_digit())
  for form in followed_forms {
    text = written(form, title, section)
    if form == range_form and has_disputed_order {
      expect is_checked_by_hand(text, title, section) and not is_flagged(text, title, section)
    } else {
      expect is_flagged(text, title, section)
    }
  }

  for form in by_hand_forms {
    expect is_checked_by_hand(written(form, title, section), title, section)
  }
}

test "a citation counts whichever digits its numbers start and end with" {
  number = "{each(1..10)}{each(0..10)}"
  check_every_form(number, each(copy number, number[..1]))
}

test "a citation counts whatever its numbers are" (cited: Citation) {
  check_every_form(cited.title, cited.section)
}

test "a citation counts even if it has a number that the forms use" {
  check_every_form(each("7", "105", "7777"), each("5", "105", "7777"))
}

test "a zero after a period, or two letters in a row, puts only a range in doubt" {
  check_every_form("12", each("3.01", "3-1.0", "77aa", "7Ab-1", "3.10", "3-01", "7a1b", "7a-1b"))
}

test "another section's number puts a range in doubt too, unless its ends are plain digits" {
  check_every_form("1CZ", each("2a", "2"))
}

test "a citation counts whichever letter is in its numbers or starts its code's name" {
  capital = "{Char(u8(each(65..=90)))}"
  check_every_form("12{capital}", "101{each(copy capital, capital.lower_ascii())}")
  expect is_checked_by_hand("12 {capital}el. Stat. {each("", "§ ")}101")
}
