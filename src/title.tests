import ./helpers { cite }

const sample = """
  title: 12

  section: 101a Small lender grants
  enacted: 2019-07-01
  sunset: 2027-06-30
  repeals: 12 § 90
  repeals: 30§4
  revives: 12 § 80
    A grant under 7
    §2 is   paid yearly.

  \tIt isn't taxed.

  section: 102
  enacted: 2020-01-01
  """

test "a title has sections, with their records and paragraphs" {
  sections = parse_title(each(sample, "\u{feff}" + sample.replace("\n", "\r\n"))).sections
  expect sections.size == 2
  expect sections[0] == Section {
    citation: cite("12 § 101a"),
    heading: "Small lender grants",
    enacted: Date { year: 2019, month: 7, day: 1 },
    sunset: Date { year: 2027, month: 6, day: 30 },
    repeals: Set.of([cite("12 § 90"), cite("30 § 4")]),
    revives: Set.of([cite("12 § 80")]),
    paragraphs: [
      Paragraph { line: 9, text: "A grant under 7 § 2 is paid yearly." },
      Paragraph { line: 12, text: "It isn't taxed." },
    ],
  }

  expect sections[1].citation == cite("12 § 102")
  expect sections[1].heading == "" and sections[1].sunset is none
  expect sections[1].paragraphs.is_empty()
}

test "a record ends a paragraph" {
  record = each("enacted: 2020-01-01", "enacted: 2020-01-01\nrepeals: 1 § 2")
  sections = parse_title("title: 1\nsection: 1\n  Until 2020\n{record}\n  § 5 applies.").sections
  expect sections[0].paragraphs.map(paragraph => paragraph.text) == ["Until 2020", "§ 5 applies."]
}

test "a title may have no sections" {
  expect parse_title("title: 12\n", "12.txt")
    == Title { file: "12.txt", number: "12", sections: [] }
}

expect evenly_spaced("  12\u{a0}§\u{2009}1,\t§§2 ") == "12 § 1, § § 2"

test "a file begins with its title, and then a section" {
  expect parse_title(each("", "section: 1", " Text.", "title: 012")) fails Mistake {
    line: 1,
    problem: :no_title,
  }

  expect parse_title(
    "title: 1\n" + each(" Text.", "sunset: 2020-01-01", "repeals: 1 § 1")
  ) fails Mistake { line: 2, problem: :no_section }
}

expect parse_title("title: 1\rsection: 1") fails Mistake { line: 1, problem: :carriage_return }

fn mistake_in(lines: Str) -> (Int, Problem)? {
  _ = parse_title("title: 1\nsection: 1\nenacted: 2020-01-01\n{lines}") catch mistake {
    return (mistake.line, mistake.problem)
  }

  none
}

test "no kind of record can be indented" {
  record = each(
    "title: 2",
    "section: 2 Heading",
    "enacted: 2020-01-01",
    "sunset: 2030-01-01",
    "repeals: 1 § 2",
    "revives: 1§2",
  )
  expect mistake_in(each(" ", "\t", "  Text.\n\n  ") + record) is some((_, :indented_record))
}

fn each_record() -> (Text, Text) {
  (key, value) = each(("sunset", "2030-01-01"), ("repeals", "1 § 2"), ("revives", "1 § 2"))
  (key, value)
}

test "an indented sunset, repeal or revival is refused, in any case and however it's spaced" {
  (key, value) = each_record()
  written = each(copy key, key.upper_ascii(), key[..1].upper_ascii() + key[1..])
  colon = each("", " ", "\u{a0}") + ":" + each("", " ", "\t\u{2009}")
  line = each(" ", "\t", " \u{a0}") + written + colon + value
  expect mistake_in(each("\n", "  Text.\n") + line) == (5, :indented_record)
}

test "an indented sunset, repeal or revival is refused, whatever follows its first digit" (
  rest: Text,
) {
  (key, _) = each_record()
  expect mistake_in("  {key}: {each(0..10)}{rest}") is some((4, _))
}

test "no record is lost after a carriage return, whatever the line starts with" {
  (key, value) = each_record()
  start = each("  Text.", "section: 2 Heading", "repeals: 1 § 3", "", " ")
  line = start + each("\r", "\r\r", " \r  ") + each("{key}: {value}", "More text.")
  expect mistake_in(line + each("", "\n", "\r\n", "\r")) is some((4, _))
}

test "a carriage return with no text after it only ends its line" {
  ending = each("\r\n", "\r\r\n", "\r \t\n", "\r\u{a0}\r\n")
  text = sample + each("", "\r")
  expect parse_title(text.replace("\n", ending)) == parse_title(sample)
}

test "other text with a colon is still text" {
  line = each("Sunset: June 30", "Repeals:", "Sunsets: 2", "The sunset: 2030", "Sunset 2030: 1")
  expect mistake_in("  " + each(copy line, "Enacted: 2020", "Title: 2")) is none
}

test mistake_in {
  "title: 2"                               => (4, :second_title)
  "sunet: 2030-01-01"                      => (4, :unknown_record)
  "Text at the margin."                    => (4, :unknown_record)
  "  sunset: 2030-01-01"                   => (4, :indented_record)
  "  Sunset: 2030-02-30"                   => (4, :indented_record)
  "  Text.\rsunset: 2030-01-01"            => (4, :carriage_return)
  "  sunset: the end of the day"           => none
  "section: 01"                            => (4, :bad_section)
  "sunset: 2030-02-30"                     => (4, :bad_date)
  "repeals: 1 § 2, 1 § 3"                  => (4, :bad_citation)
  "revives: § 2"                           => (4, :bad_citation)
  "enacted: 2020-01-01"                    => (4, :second_date)
  "sunset: 2030-01-01\nsunset: 2031-01-01" => (5, :second_date)
  "section: 2\n  Text."                    => (4, :not_enacted)
  "sunset: 2019-12-31"                     => (2, :early_sunset)
  "sunset: 2020-01-01"                     => none
}
