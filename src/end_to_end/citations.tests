// Whole review lists for a citation's signs and titles, and for what puts one in doubt.
import server/scenarios
import /src/title_files { TitleFile, grants_sections, grants_title, lapsing, section, title_file }
import ./runs { by_hand, cites, flagged, lapsed, listing, run_on }

with scenarios

const tax_sections: List<Text> = [section("100 Scope"), section("101 Rates")]

test "citations in words are followed, in the title that they give" {
  in_12 = title_file("12", [
    section("100 Definitions"),
    lapsing("101 Grants"),
    section("200 Reports", "A grant under section 101(a) of this title is reported."),
    section("201 Notices", "Sec. 101 applies to each lender."),
    section("202 Forms", "Terms are as in SECTION 100 of this chapter."),
  ])
  in_7 = title_file("7", [
    lapsing("100 Scope"),
    section("101 Rates"),
    section(
      "1 Exempt income",
      "Income under section 101 (relating to grants)\n  of Title 12 is exempt.",
    ),
    section("2 Terms", "Terms are as in § 100 of title 12."),
    section("3 Credits", "A grant (12 U.S.C. 101) earns no credit."),
  ])
  expect run_on([in_12, in_7]) == listing([
    lapsed("7 § 100 Scope"),
    lapsed("12 § 101 Grants"),
    flagged("7 § 1 Exempt income", [cites("12 § 101", "7.txt:12")]),
    flagged("7 § 3 Credits", [cites("12 § 101", "7.txt:21")]),
    flagged("12 § 200 Reports", [cites("12 § 101", "12.txt:12")]),
    flagged("12 § 201 Notices", [cites("12 § 101", "12.txt:16")]),
  ])
}

test "s. is followed, and subsection and a code's name are checked by hand" {
  in_12 = title_file(
    "12",
    grants_sections + [
      section("200 Reports", "A grant under s. 101 is reported."),
      section("201 Notices", "Notice is given under subsection 101(a)."),
      section("202 Forms", "It binds lenders. 30 days are allowed, and the U.S. 50 index is used."),
    ],
  )
  in_7 = title_file(
    "7",
    tax_sections + [section("1 Exempt income", "Income under 12 Del. C. 101 is exempt.")],
  )
  expect run_on([in_12, in_7]) == listing([
    lapsed("12 § 101 Grants"),
    flagged("12 § 200 Reports", [cites("12 § 101", "12.txt:15")]),
    by_hand("7 § 1 Exempt income", "7.txt:11"),
    by_hand("12 § 201 Notices", "12.txt:19"),
  ])
}

test "a sign with no title is checked by hand after another title's citation" {
  in_7 = title_file(
    "7",
    tax_sections + [
      section("1 Exempt income", "Income under 12 § 100 and § 101 is exempt."),
      section("2 Two paragraphs", "Terms are as in 12 § 100.\n\n  Tax is due as in § 101."),
      section("3 Own title first", "Tax under § 101 and 12 § 100 is due."),
      section("4 Both lists", "Income under 12 § 101, but not § 100, is exempt."),
      section("5 Own title named", "Tax under 7 § 100 and § 101 is due."),
    ],
  )
  expect run_on([grants_title, in_7]) == listing([
    lapsed("12 § 101 Grants"),
    flagged("7 § 4 Both lists", [cites("12 § 101", "7.txt:25")]),
    by_hand("7 § 1 Exempt income", "7.txt:11"),
    by_hand("7 § 4 Both lists", "7.txt:25"),
  ])
}

test "a citation with no title is checked by hand if its paragraph has another" {
  in_7 = title_file(
    "7",
    tax_sections + [
      lapsing("105 Relief"),
      section("1 Title after", "Income under section 101 or section 100 of title 12 is exempt."),
      section("2 Title before", "Income under section 100 of title 12, or § 101, is exempt."),
      section(
        "3 Both named",
        "Income under section 101 of title 12 and section 105 of this title is exempt.",
      ),
      section(
        "4 Two paragraphs",
        "Relief under section 105 is allowed.\n\n  Terms are as in section 100 of title 12.",
      ),
      section(
        "5 Title alone",
        "Relief under section 105 of this title is denied to a bank under title 12.",
      ),
    ],
  )
  expect run_on([grants_title, in_7]) == listing([
    lapsed("7 § 105 Relief"),
    lapsed("12 § 101 Grants"),
    flagged("7 § 3 Both named", [cites("7 § 105", "7.txt:23"), cites("12 § 101", "7.txt:23")]),
    flagged("7 § 4 Two paragraphs", [cites("7 § 105", "7.txt:27")]),
    flagged("7 § 5 Title alone", [cites("7 § 105", "7.txt:33")]),
    by_hand("7 § 1 Title after", "7.txt:15"),
    by_hand("7 § 2 Title before", "7.txt:19"),
    by_hand("7 § 5 Title alone", "7.txt:33"),
  ])
}

test "a title after a word such as chapter, or before a comma, is checked by hand" {
  in_5 = title_file("5", [section("101 Agencies")])
  in_12 = title_file(
    "12",
    grants_sections + [
      section("200 Reports", "A grant under chapter 5 § 101 is reported."),
      section("201 Notices", "After July 1, 2026, § 101 applies to lenders."),
      section("202 Forms", "Each counterpart 5 § 101 names is filed."),
    ],
  )
  in_7 = title_file(
    "7",
    tax_sections + [section("1 Exempt income", "Income under 12, § 101 is exempt.")],
  )
  expect run_on([in_5, in_12, in_7]) == listing([
    lapsed("12 § 101 Grants"),
    flagged("12 § 201 Notices", [cites("12 § 101", "12.txt:19")]),
    by_hand("7 § 1 Exempt income", "7.txt:11"),
    by_hand("12 § 200 Reports", "12.txt:15"),
  ])
}

test "subchapter and art. put a title in doubt, but art and division don't" {
  in_7 = title_file("7", [
    section("200", "See subchapter 12 § 101."),
    section("201", "See art. 12 § 101."),
    section("202", "A work of art 12 § 101 covers is exempt."),
    section("203", "Each division 12 § 101 creates shall report."),
  ])
  in_12 = title_file("12", [lapsing("101")])
  expect run_on([in_7, in_12]) == listing([
    lapsed("12 § 101"),
    flagged("7 § 200", [cites("12 § 101", "7.txt:5")]),
    flagged("7 § 201", [cites("12 § 101", "7.txt:9")]),
    flagged("7 § 202", [cites("12 § 101", "7.txt:13")]),
    flagged("7 § 203", [cites("12 § 101", "7.txt:17")]),
    by_hand("7 § 200", "7.txt:5"),
    by_hand("7 § 201", "7.txt:9"),
  ])
}

test "a citation that's in doubt is checked by hand, and flagged only for its sign" {
  in_12 = title_file(
    "12",
    grants_sections + [
      section("200 Unknown end", "Aid under sections 100 through 106 is reported."),
      section("201 Backward", "Aid under sections 105 to 100 is reported."),
      section("202 One section", "Aid under sections 101 as well as the rest is reported."),
      section("203 Another act", "Aid under section 101 of the Banking Act is reported."),
      section("204 Another act with a sign", "Aid under § 101 of the Banking Act is reported."),
      section("205 Open end", "Aid under section 101 et seq. is reported."),
      section("206 Two titles", "Aid under 12 §§ 100 and 101 of title 7 is reported."),
      section("207 Title before a word", "Aid under 12 section 101 is reported."),
      section("208 Part unknown", "Aid under § 101 and 106 is reported."),
    ],
  )
  in_7 = title_file("7", tax_sections)
  expect run_on([in_12, in_7]) == listing([
    lapsed("12 § 101 Grants"),
    flagged("12 § 204 Another act with a sign", [cites("12 § 101", "12.txt:31")]),
    flagged("12 § 208 Part unknown", [cites("12 § 101", "12.txt:47")]),
    by_hand("12 § 200 Unknown end", "12.txt:15"),
    by_hand("12 § 201 Backward", "12.txt:19"),
    by_hand("12 § 202 One section", "12.txt:23"),
    by_hand("12 § 203 Another act", "12.txt:27"),
    by_hand("12 § 204 Another act with a sign", "12.txt:31"),
    by_hand("12 § 205 Open end", "12.txt:35"),
    by_hand("12 § 206 Two titles", "12.txt:39"),
    by_hand("12 § 207 Title before a word", "12.txt:43"),
    by_hand("12 § 208 Part unknown", "12.txt:47"),
  ])
}

test "each place is given once and in order, by its paragraph's first line" {
  paragraphs = [
    "Each lender reports on aid under\n  § 101, and again on aid under § 101(b).",
    "A loan under § 103 is reported, as subsection 2 says.",
    "Nothing else is reported.",
    "Aid under sections 100 through 105 is audited.",
    "So is aid under § 900 or § 901.",
  ]
  in_b = title_file("12", [section("200 Reports", paragraphs.join("\n\n  "))])
  in_a = title_file("12", [
    section("100 Definitions"),
    lapsing("101 Grants"),
    lapsing("103 Loans"),
    section("105 Audits"),
    section("300 Forms\n  Forms are filed under § 101.", "They are kept under § 101."),
  ])
  files = [
    TitleFile { name: "b.txt", text: in_b.text.replace("\n", "\r\n") },
    TitleFile { name: "a.txt", text: in_a.text },
  ]
  expect run_on(files) == listing([
    lapsed("12 § 101 Grants"),
    lapsed("12 § 103 Loans"),
    flagged("12 § 200 Reports", [
      cites("12 § 101", "b.txt:5, b.txt:12"),
      cites("12 § 103", "b.txt:8, b.txt:12"),
    ]),
    flagged("12 § 300 Forms", [cites("12 § 101", "a.txt:18, a.txt:20")]),
    by_hand("12 § 200 Reports", "b.txt:8, b.txt:14"),
  ])
}
