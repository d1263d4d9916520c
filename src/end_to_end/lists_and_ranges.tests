// Whole review lists for citations that name several sections.
import server/scenarios
import /src/title_files { grants_sections, lapsing, section, title_file }
import ./runs { by_hand, cites, flagged, lapsed, listing, repealer_repealed, run_on }

with scenarios

test "each number in a list is cited" {
  in_12 = title_file("12", [
    lapsing("7 Pilot"),
    section("100 Definitions"),
    lapsing("101 Grants"),
    lapsing("103 Loans"),
    section("105 Audits"),
    section("200 Reports", "Aid under section 100(a), (b), 101, or 105 is reported."),
    section("201 Notices", "Notice is given under §§ 100 and 105."),
    section("202 Forms", "Forms are filed under § 100 and 7 § 101."),
    section("203 Appeals", "An appeal lies under § 100, 7 days after notice."),
  ])
  in_7 = title_file("7", [
    section("101 Rates"),
    section("1 Exempt income", "Income under 12 U.S.C. §§ 100, 101 and 103 is exempt."),
    section("2 Credits", "No credit is given under sections 7 and 101 through 105 of title 12."),
  ])
  expect run_on([in_12, in_7]) == listing([
    lapsed("12 § 7 Pilot"),
    lapsed("12 § 101 Grants"),
    lapsed("12 § 103 Loans"),
    flagged("7 § 1 Exempt income", [cites("12 § 101", "7.txt:8"), cites("12 § 103", "7.txt:8")]),
    flagged("7 § 2 Credits", [
      cites("12 § 7", "7.txt:12"),
      cites("12 § 101", "7.txt:12"),
      cites("12 § 103", "7.txt:12"),
    ]),
    flagged("12 § 200 Reports", [cites("12 § 101", "12.txt:23")]),
    flagged("12 § 203 Appeals", [cites("12 § 7", "12.txt:35")]),
  ])
}

test "a list is followed late in a long paragraph" {
  text = """
    The agency shall, within 30 days after the end of each fiscal year, publish a notice of each rule
      that it has made, and shall send a copy of that notice to each lender that has asked for one in
      writing, and to the committee, with a statement of what was paid in that year under § 100 and 101.
    """
  in_12 = title_file("12", grants_sections + [section("200 Reports", text)])
  expect run_on([in_12]) == listing([
    lapsed("12 § 101 Grants"),
    flagged("12 § 200 Reports", [cites("12 § 101", "12.txt:15")]),
  ])
}

test "a list is followed when its next number starts with a 9" {
  in_12 = title_file("12", [
    section("100 Definitions"),
    section("200 Reports", "A grant under § 100 and 901 is reported."),
    lapsing("901 Grants"),
  ])
  expect run_on([in_12]) == listing([
    lapsed("12 § 901 Grants"),
    flagged("12 § 200 Reports", [cites("12 § 901", "12.txt:8")]),
  ])
}

test "a range cites every section of its title from one end to the other" {
  in_12 = title_file("12", [
    lapsing("99 Pilot"),
    lapsing("100 Definitions"),
    lapsing("101a Grants"),
    section("103 Fees"),
    lapsing("104.5 Loans"),
    lapsing("105 Audits"),
    lapsing("105a Reviews"),
    lapsing("1010 Bonds"),
    section("2000 Reports", "Aid under §§ 100–105 is reported."),
  ])
  in_7 = title_file("7", [
    lapsing("104 Rates"),
    section("1 Exempt income", "Income under 12 § 103 through § 105 is exempt."),
    section("2 Credits", "No credit is given from 12 § 105a to 12 § 1010."),
    section("3 Debts", "Debts under section 101a up to section 103 of title 12 are void."),
  ])
  expect run_on([in_12, in_7]) == listing([
    lapsed("7 § 104 Rates"),
    lapsed("12 § 99 Pilot"),
    lapsed("12 § 100 Definitions"),
    lapsed("12 § 101a Grants"),
    lapsed("12 § 104.5 Loans"),
    lapsed("12 § 105 Audits"),
    lapsed("12 § 105a Reviews"),
    lapsed("12 § 1010 Bonds"),
    flagged("7 § 1 Exempt income", [cites("12 § 104.5", "7.txt:9"), cites("12 § 105", "7.txt:9")]),
    flagged("7 § 2 Credits", [cites("12 § 105a", "7.txt:13"), cites("12 § 1010", "7.txt:13")]),
    flagged("7 § 3 Debts", [cites("12 § 101a", "7.txt:17")]),
    flagged("12 § 2000 Reports", [
      cites("12 § 100", "12.txt:36"),
      cites("12 § 101a", "12.txt:36"),
      cites("12 § 104.5", "12.txt:36"),
      cites("12 § 105", "12.txt:36"),
    ]),
  ])
}

test "a range in words is followed, unless it follows between" {
  in_12 = title_file(
    "12",
    grants_sections + [
      section("200 Reports", "Each grant made between § 100 and § 105 is reported."),
      section("201 Notices", "Notice is given under § 100 through and including § 105."),
      section("202 Forms", "Forms are filed from § 100 up to § 105."),
      section("203 Fines", "A fine under § 100 and § 105 is paid."),
    ],
  )
  expect run_on([in_12]) == listing([
    lapsed("12 § 101 Grants"),
    flagged("12 § 201 Notices", [cites("12 § 101", "12.txt:19")]),
    flagged("12 § 202 Forms", [cites("12 § 101", "12.txt:23")]),
    by_hand("12 § 200 Reports", "12.txt:15"),
  ])
}

test "a range doesn't flag a section for itself or for what it repeals" {
  in_12 = title_file("12", [
    section("100 Definitions"),
    section("101 Grants"),
    section("102 Loans"),
    lapsing("103 Reports", "Aid under sections 100 through 105 is reported."),
    section("104 Bonds", enacted: "2030-01-01"),
    section("105 Audits"),
  ])
  in_30 = title_file("30", [
    section(
      "1 Deregulation Act",
      "Sections 101 to 102 of title 12 are repealed.",
      enacted: "2010-01-01",
      records: ["repeals: 12 § 101", "repeals: 12 § 102"],
    ),
    section(
      "2 Restoration Act",
      "Section 1 of this title is repealed, and 12 §§ 100-105 are to be reprinted.",
      enacted: "2015-01-01",
      records: ["repeals: 30 § 1", "revives: 12 § 101"],
    ),
  ])
  expect run_on([in_12, in_30]) == listing([
    lapsed("12 § 102 Loans", "repealed 2010-01-01"),
    lapsed("12 § 103 Reports"),
    lapsed("30 § 1 Deregulation Act", "repealed 2015-01-01"),
    flagged(
      "12 § 103 Reports",
      [cites("12 § 102", "12.txt:15", "repealed 2010-01-01")],
      "sunset 2027-06-30",
    ),
    flagged("30 § 2 Restoration Act", [
      cites("12 § 102", "30.txt:13", "repealed 2010-01-01"),
      cites("12 § 103", "30.txt:13"),
    ]),
    repealer_repealed(
      "12 § 101 Grants",
      "in force",
      "repealed 2010-01-01 by 30 § 1, itself repealed 2015-01-01 by 30 § 2, which revives it",
    ),
    repealer_repealed(
      "12 § 102 Loans",
      "repealed 2010-01-01",
      "repealed 2010-01-01 by 30 § 1, itself repealed 2015-01-01 by 30 § 2, which doesn't revive it",
    ),
  ])
}

test "a hyphen after a plural is a range or one section, whichever the files allow" {
  in_12 = title_file("12", [
    section("10 Scope"),
    lapsing("12 Pilot"),
    section("15 Fees"),
    section("10-15 Waivers"),
    section("100 Definitions"),
    lapsing("101 Grants"),
    section("105 Audits"),
    section("200 Reports", "Aid under §§ 100-105 is reported."),
    section("201 Notices", "Notice is given under § 100-105."),
    section("202 Forms", "Forms are filed under sections 10-15 and 100."),
    section("203 Fines", "A fine under § 10-15 is paid."),
    section("204 Appeals", "An appeal lies under ss. 300-1-300-3."),
    section("205 Costs", "Costs are paid under secs. 300-1 and 300-3."),
    section("300-1 Courts"),
    lapsing("300-2 Juries"),
    section("300-3 Clerks"),
  ])
  expect run_on([in_12]) == listing([
    lapsed("12 § 12 Pilot"),
    lapsed("12 § 101 Grants"),
    lapsed("12 § 300-2 Juries"),
    flagged("12 § 200 Reports", [cites("12 § 101", "12.txt:28")]),
    flagged("12 § 204 Appeals", [cites("12 § 300-2", "12.txt:44")]),
    by_hand("12 § 201 Notices", "12.txt:32"),
    by_hand("12 § 202 Forms", "12.txt:36"),
  ])
}

test "a horizontal bar, or a full-width or small hyphen, joins a range" {
  in_7 = title_file("7", [
    section("99"),
    section("100"),
    lapsing("101"),
    section("105"),
    section("200", "The rules in § 100\u{2015}105 apply."),
    section("201", "The rules in § 100\u{ff0d}105 apply."),
    section("202", "The rules in §§ 99, 100\u{fe63}105 apply."),
  ])
  expect run_on([in_7]) == listing([
    lapsed("7 § 101"),
    flagged("7 § 200", [cites("7 § 101", "7.txt:18")]),
    flagged("7 § 201", [cites("7 § 101", "7.txt:22")]),
    flagged("7 § 202", [cites("7 § 101", "7.txt:26")]),
  ])
}

test "a range is checked by hand in a title that has a zero after a period" {
  in_7 = title_file("7", [
    section("3"),
    section("3.01"),
    lapsing("3.015"),
    section("3.20"),
    section("4"),
    section("200", "Sections 3.01 through 3.20 apply."),
    section("201", "Sections 3 through 4 apply."),
    section("202", "Sections 3.01 and 3.015 apply."),
    section("203", "Sections 3.1 through 3.10 of title 12 apply."),
  ])
  in_12 = title_file("12", [section("3.1"), lapsing("3.2"), section("3.10")])
  expect run_on([in_7, in_12]) == listing([
    lapsed("7 § 3.015"),
    lapsed("12 § 3.2"),
    flagged("7 § 201", [cites("7 § 3.015", "7.txt:25")]),
    flagged("7 § 202", [cites("7 § 3.015", "7.txt:29")]),
    flagged("7 § 203", [cites("12 § 3.2", "7.txt:33")]),
    by_hand("7 § 200", "7.txt:21"),
  ])
}

test "a range is checked by hand in a title that has two letters in a row" {
  in_7 = title_file("7", [
    section("200", "Sections 77a through 77aa of title 15 apply."),
    section("201", "Sections 77a through 77c of title 16 apply."),
  ])
  in_15 = title_file("15", [
    section("77a"),
    lapsing("77b"),
    section("77aa"),
    section("200", "Sections 77a to 77b apply."),
  ])
  in_16 = title_file("16", [section("77a"), lapsing("77b"), section("77c")])
  expect run_on([in_7, in_15, in_16]) == listing([
    lapsed("15 § 77b"),
    lapsed("16 § 77b"),
    flagged("7 § 201", [cites("16 § 77b", "7.txt:9")]),
    by_hand("7 § 200", "7.txt:5"),
    by_hand("15 § 200", "15.txt:15"),
  ])
}

test "inclusive, and the commas around and including, don't end a citation" {
  in_7 = title_file("7", [
    section("100"),
    section("101"),
    section("102"),
    lapsing("103"),
    section("104"),
    lapsing("105"),
    section("200", "Sections 100 to 102, inclusive, and 105 apply."),
    section("201", "Sections 100 to 101 inclusive and 102 to 104, inclusive, apply."),
    section("202", "Section 100 through, and including, 104 applies."),
    section("203", "Section 102 to, and including, section 104 applies."),
    section("204", "Sections 100 to 102, inclusive, of title 12 apply."),
    section("205", "Sections 100 to 105, inclusive, of the Banking Act apply."),
  ])
  in_12 = title_file("12", [section("100"), lapsing("101"), section("102")])
  expect run_on([in_7, in_12]) == listing([
    lapsed("7 § 103"),
    lapsed("7 § 105"),
    lapsed("12 § 101"),
    flagged("7 § 200", [cites("7 § 105", "7.txt:25")]),
    flagged("7 § 201", [cites("7 § 103", "7.txt:29")]),
    flagged("7 § 202", [cites("7 § 103", "7.txt:33")]),
    flagged("7 § 203", [cites("7 § 103", "7.txt:37")]),
    flagged("7 § 204", [cites("12 § 101", "7.txt:41")]),
    by_hand("7 § 205", "7.txt:45"),
  ])
}

test "a citation that goes on to a number after a few words is checked by hand" {
  in_7 = title_file("7", [
    lapsing("30"),
    lapsing("100"),
    section("101"),
    lapsing("102"),
    section("200", "Sections 100, 101, as well as 102 apply."),
    section("201", "Aid is paid under section 101 or, if applicable, 102."),
    section("202", "Aid is paid under §§ 100, 101, and also 102."),
    section("203", "Section 100 applies for 30 days."),
    section("204", "Aid is paid under section 100 and also section 102."),
    section("205", "Aid is paid under section 100 and is then repaid within 30 days."),
  ])
  expect run_on([in_7]) == listing([
    lapsed("7 § 30"),
    lapsed("7 § 100"),
    lapsed("7 § 102"),
    flagged("7 § 203", [cites("7 § 100", "7.txt:32")]),
    flagged("7 § 204", [cites("7 § 100", "7.txt:36"), cites("7 § 102", "7.txt:36")]),
    flagged("7 § 205", [cites("7 § 100", "7.txt:40")]),
    by_hand("7 § 200", "7.txt:20"),
    by_hand("7 § 201", "7.txt:24"),
    by_hand("7 § 202", "7.txt:28"),
  ])
}
