import ./helpers { cite, one_section, year }

// Title 1 has the original, and title 2 repeals it in 2010.
fn with_repeal(later: [Title]) -> Code {
  Code.link([one_section(1, 2000), one_section(2, 2010, "repeals: 1 § 1")] + later)
}

fn Code.status_in(self, text: Str, number: Int) -> Status { @status_on(cite(text), year(number)) }

test "repealing a repealer leaves the original repealed" {
  code = with_repeal([one_section(3, 2020, "repeals: 2 § 1")])
  expect code.status_in("2 § 1", 2030) == :repealed(year(2020))
  expect code.status_in("1 § 1", 2030) == :repealed(year(2010))
}

test "a repealer's sunset leaves the original repealed" {
  code =
    Code.link([one_section(1, 2000), one_section(2, 2010, "repeals: 1 § 1\nsunset: 2020-01-01")])
  expect code.status_in("1 § 1", 2030) == :repealed(year(2010))
}

test "a stated revival brings the original back, even once the reviver is repealed" {
  code = with_repeal([
    one_section(3, 2020, "repeals: 2 § 1\nrevives: 1 § 1"),
    one_section(4, 2025, "repeals: 3 § 1\nrevives: 2 § 1"),
  ])

  expect code.status_in("1 § 1", 2019) == :repealed(year(2010))
  expect code.status_in("1 § 1", each(2020, 2030)) == :in_force
}

test "a revival brings back only the section that it names" {
  code = with_repeal([
    one_section(3, 2000),
    one_section(4, 2012, "repeals: 1 § 1\nrepeals: 3 § 1"),
    one_section(5, 2020, "repeals: 4 § 1\nrevives: 1 § 1"),
  ])

  expect code.status_in("1 § 1", 2030) == :in_force
  expect code.status_in("3 § 1", 2030) == :repealed(year(2012))
}

fn conflicts(title_number: Int, enacted: Int, records: Str) -> Text {
  _ = with_repeal([one_section(title_number, enacted, records)]) catch e {
    return e.all.map(conflict => "{conflict}").join("\n")
  }

  ""
}

test conflicts {
  1, 2020, ""               => "1 § 1 appears more than once"
  3, 2020, "repeals: 3 § 1" => "3 § 1 repeals itself; give it a sunset instead"
  3, 2020, "repeals: 9 § 1" => "3 § 1 repeals 9 § 1, which isn't in these titles"
  3, 2009, "repeals: 2 § 1" => "3 § 1 repeals 2 § 1, which is enacted after it"
  3, 2010, "repeals: 2 § 1" => ""
}

test "a revival has to come with the repeal of an earlier repealer" {
  (enacted, records) = each((2020, ""), (2020, "repeals: 1 § 1"), (2010, "repeals: 2 § 1"))
  expect conflicts(3, enacted, "revives: 1 § 1\n{records}")
    == "3 § 1 revives 1 § 1, but repeals no earlier repealer of it"
}

test "repealing some other section, or another's repealer, is no ground for a revival" {
  unrelated = [one_section(3, 2000), one_section(4, 2010, "repeals: 3 § 1")]
  reviver = one_section(5, 2020, "revives: 1 § 1\nrepeals: {each("3 § 1", "4 § 1")}")
  expect with_repeal(unrelated + [reviver]) fails Conflicts {
    all: [Conflict { section: cite("5 § 1"), reason: :revives_unrepealed(cite("1 § 1")) }],
  }
}
