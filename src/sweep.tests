import ./helpers { cite, flag_of, year }

const grants = """
  title: 12
  section: 101
  enacted: 2000-01-01
  sunset: 2020-01-01
    This § 101 pays grants.
  section: 90
  enacted: 2000-01-01
    Loans follow § 101.
  """

const taxes = """
  title: 7
  section: 1
  enacted: 2000-01-01
    Grants under 12 § 101 aren't taxed.

    Nor are loans under 12
    § 90.

    Terms are as in 12 § 101.
  section: 2
  enacted: 2010-01-01
  repeals: 12 § 90
    12 § 90 is repealed.
  section: 3
  enacted: 2000-01-01
    § 1 applies here too, and so do §§ 4 to 6.
  """

fn code_of(texts: [Str]) -> Code { Code.link(texts.map(text => title.parse_title(text))) }

fn doubt_of(section: Str, line: Int) -> Doubt { Doubt { section: cite(section), line } }

test "each section that incorporates a lapsed one has one flag, whichever worker is first" {
  code = code_of(each([grants, taxes], [taxes, grants]))
  batch_size = each(1, 2, 100)
  expect simulate(only: [], () => sweep(code, year(2020), batch_size)) == Findings {
    lapsed: [cite("12 § 90"), cite("12 § 101")],
    flags: [
      flag_of("7 § 1", [("12 § 90", 6), ("12 § 101", 4), ("12 § 101", 9)]),
      flag_of("12 § 90", [("12 § 101", 8)]),
    ],
    doubts: [doubt_of("7 § 3", 16)],
  }
}

test "only what has lapsed by the last day counts" {
  code = code_of([grants, taxes])
  doubts: List<Doubt> = [doubt_of("7 § 3", 16)]
  expect sweep(code, year(2009)) == Findings { lapsed: [], flags: [], doubts }
  expect sweep(code, year(2010))
    == Findings { lapsed: [cite("12 § 90")], flags: [flag_of("7 § 1", [("12 § 90", 6)])], doubts }
}

test "each paragraph with a doubtful citation is to be checked, once, in the code's order" {
  (doubtful, plain) = ("  See §§ 1-3, or §§ 2-3.\n\n", "  No more.\n\n")
  (text, lines) = each(
    (doubtful + plain, [4].list()),
    (plain + doubtful, [6].list()),
    (doubtful + doubtful, [4, 6].list()),
  )
  section = "enacted: 2000-01-01\n{text}"
  code = code_of([
    "title: 10\nsection: 1\n{section}",
    "title: 9\nsection: 10\n{section}section: 9\n{section}section: 8\nenacted: 2000-01-01",
  ])

  expect simulate(only: [], () => sweep(code, year(2020), 1)).doubts
    == lines.map(line => doubt_of("9 § 9", line + 6))
      + lines.map(line => doubt_of("9 § 10", line))
      + lines.map(line => doubt_of("10 § 1", line))
}

test "a title before a comma is doubtful even if its file has no sections" {
  citing = "title: 7\nsection: 1\nenacted: 2000-01-01\n  See 12, § 1."
  expect sweep(code_of([citing, "title: 12"]), year(2020)).doubts == [doubt_of("7 § 1", 4)]
  expect sweep(code_of([citing]), year(2020)).doubts.is_empty()
}

expect sweep(code_of([]), year(2020)) == Findings { lapsed: [], flags: [], doubts: [] }
