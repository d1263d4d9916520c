// Whole review lists when other codes are named.
import server/scenarios
import /src/title_files { grants_title, lapsing, section, title_file }
import ./runs { by_hand, cites, flagged, lapsed, listing, run_on }

with scenarios

test "a citation of another code raises no flag, and one of this code still does" {
  in_7 = title_file("7", [
    section("10 Federal grants", "A grant under 12 U.S.C. § 101 is exempt."),
    section("11 State grants", "A grant under 12 § 101 is exempt."),
  ])
  expect run_on([in_7, grants_title], "--other-code U.S.C.") == listing([
    lapsed("12 § 101 Grants"),
    flagged("7 § 11 State grants", [cites("12 § 101", "7.txt:9")]),
  ])
}

test "another code's lists, ranges and words are passed over only if it's named" {
  in_7 = title_file("7", [
    section("10 Medicaid", "Aid is paid under 42 U.S.C. 1396 et seq."),
    section("11 Banks", "A bank shall obey 12 U.S.C. §§ 100 through 105."),
    section("12 Lenders", "A lender is defined in 12 U.S.C. § 100(a), 101, or 999."),
    section("13 Audits", "An audit follows 12 U.S.C. sec. 101."),
  ])
  expect run_on([in_7, grants_title], "--other-code U.S.C.") == listing([lapsed("12 § 101 Grants")])
  expect run_on([in_7, grants_title]) == listing([
    lapsed("12 § 101 Grants"),
    flagged("7 § 11 Banks", [cites("12 § 101", "7.txt:9")]),
    by_hand("7 § 10 Medicaid", "7.txt:5"),
    by_hand("7 § 12 Lenders", "7.txt:13"),
    by_hand("7 § 13 Audits", "7.txt:17"),
  ])
}

test "several codes may be named, and one that isn't is read as ever" {
  in_7 = title_file("7", [
    section("10 Rules", "The rules in 12 C.F.R. 101 apply."),
    section("11 Notice", "Notice was given at 85 Fed. Reg. 1234."),
    section("12 Grants", "A grant under 12 U.S.C. § 101 is exempt."),
    section("13 Acts", "The act is printed at 124 Stat. 119."),
  ])
  expect run_on([in_7, grants_title], "--other-code C.F.R. --other-code 'Fed. Reg.'") == listing([
    lapsed("12 § 101 Grants"),
    flagged("7 § 12 Grants", [cites("12 § 101", "7.txt:13")]),
    by_hand("7 § 13 Acts", "7.txt:17"),
  ])
}

test "a name matches whole and letter for letter, however it's spaced" {
  in_7 = title_file("7", [
    section("10 Spaced", "A grant under 12 U. S.\n  C. § 101 is exempt."),
    section("11 Annotated", "A grant under 12 U.S.C.A. § 101 is exempt."),
    section("12 Bare", "A grant under 12 USC § 101 is exempt."),
  ])
  expect run_on([in_7, grants_title], "--other-code U.S.C.") == listing([
    lapsed("12 § 101 Grants"),
    flagged("7 § 11 Annotated", [cites("12 § 101", "7.txt:10")]),
    flagged("7 § 12 Bare", [cites("12 § 101", "7.txt:14")]),
  ])
}

test "a paragraph that cites only another code isn't among a section's places" {
  paragraphs = [
    "A grant under 12 U.S.C. § 101 is exempt.",
    "So is one under section 101 of title 12.",
    "So is aid under 42 U.S.C. § 1396a(a)(10).",
    "So is a loan under section 5 of the Banking Act.",
  ]
  in_7 = title_file("7", [section("10 Grants", paragraphs.join("\n\n  "))])
  expect run_on([in_7, grants_title], "--other-code U.S.C.") == listing([
    lapsed("12 § 101 Grants"),
    flagged("7 § 10 Grants", [cites("12 § 101", "7.txt:7")]),
    by_hand("7 § 10 Grants", "7.txt:11"),
  ])
}

test "naming another code doesn't hide a citation that may be this code's" {
  in_7 = title_file("7", [
    lapsing("101"),
    section("200", "Relief lies under 42 U.S.C. § 1983 and 101 of this title."),
    section("201", "This is subject to title 42 U.S.C. Section 101 of this title applies."),
    section("202", "The board shall apply 42 U.S.C. § 5 to section 101."),
    section(
      "203",
      "A reference in 12 V.S.A. § 100 to section 1813 of title 12 U.S.C. includes its amendments.",
    ),
    section("204", "A bank shall obey 12 U.S.C. § 100 through § 105."),
    section("205", "A bank shall obey 12 U.S.C. §§ 100 to 105."),
    section("206", "A bank shall obey 12 U.S.C. § 100 to 12 U.S.C. § 105."),
  ])
  in_12 = title_file("12", [section("100"), lapsing("101"), section("105")])
  expect run_on([in_7, in_12], "--other-code U.S.C.") == listing([
    lapsed("7 § 101"),
    lapsed("12 § 101"),
    by_hand("7 § 200", "7.txt:9"),
    by_hand("7 § 201", "7.txt:13"),
    by_hand("7 § 202", "7.txt:17"),
    by_hand("7 § 203", "7.txt:21"),
  ])
}

test "another code's title isn't a section, and a sign after its part raises no flag" {
  in_7 = title_file("7", [
    lapsing("29"),
    lapsing("101"),
    section("200", "An employer shall comply with section 101 and 29 C.F.R. part 1910."),
    section("201", "An employer shall comply with section 101 and 40 C.F.R. part 60."),
    section("202", "An employer shall comply with 40 C.F.R. part 60, § 101."),
  ])
  expect run_on([in_7], "--other-code C.F.R.") == listing([
    lapsed("7 § 29"),
    lapsed("7 § 101"),
    flagged("7 § 200", [cites("7 § 101", "7.txt:13")]),
    flagged("7 § 201", [cites("7 § 101", "7.txt:17")]),
    by_hand("7 § 202", "7.txt:21"),
  ])
}

test "a name with no title, or after a comma, raises no flag but is checked by hand" {
  in_7 = title_file("7", [
    lapsing("101"),
    section("200", "A bank shall obey 12 U.S.C. (2018) § 101."),
    section("201", "Benefits are exempt under I.R.C. § 101."),
    section("202", "A defense lies under 17-A M.R.S. § 101."),
    section("203", "A bank shall obey section 101 of title 12, United States Code."),
    section("204", "Relief lies under 42 U.S.C., § 1983."),
    section("205", "A bank shall obey section 101 of title 12, as amended."),
  ])
  in_12 = title_file("12", [lapsing("101")])
  options =
    "--other-code U.S.C. --other-code I.R.C. --other-code M.R.S. --other-code 'United States Code'"
  expect run_on([in_7, in_12], options) == listing([
    lapsed("7 § 101"),
    lapsed("12 § 101"),
    flagged("7 § 205", [cites("12 § 101", "7.txt:29")]),
    by_hand("7 § 200", "7.txt:9"),
    by_hand("7 § 201", "7.txt:13"),
    by_hand("7 § 202", "7.txt:17"),
    by_hand("7 § 203", "7.txt:21"),
    by_hand("7 § 204", "7.txt:25"),
  ])
}

test "a sign after a named code's division, or any other part, raises no flag" {
  in_7 = title_file("7", [
    section("200", "See 22 C.C.R. division 4, § 101."),
    section("201", "See 22 C.C.R. div. 4, ch. 15, section 101."),
    section("202", "See 22 C.C.R. subtitle B, subch. 2, subpt. C, § 101."),
    section("203", "See 22 C.C.R. art 3, § 101."),
    section("204", "See 22 C.C.R. division 4 and section 101 of this title."),
    lapsing("101"),
  ])
  expect run_on([in_7], "--other-code C.C.R.") == listing([
    lapsed("7 § 101"),
    flagged("7 § 204", [cites("7 § 101", "7.txt:21")]),
    by_hand("7 § 200", "7.txt:5"),
    by_hand("7 § 201", "7.txt:9"),
    by_hand("7 § 202", "7.txt:13"),
    by_hand("7 § 203", "7.txt:17"),
  ])
}

test "a second sign, of this or a name that comes last may leave the code in doubt" {
  in_7 = title_file("7", [
    section("200", "See 12 U.S.C. § 100 to 12 § 105."),
    section("201", "See 12 U.S.C. § 100 through 12 § 105."),
    section("202", "See 42 U.S.C. § 1983 through § 101."),
    section("203", "See 42 U.S.C. § 1983 (and 101 of this title)."),
    section("204", "See § 101 of the I.R.C."),
    section("205", "See section 101, I.R.C. § 5."),
    section("206", "See § 101 of 12 U.S.C."),
    lapsing("101"),
  ])
  in_12 = title_file("12", [lapsing("101"), lapsing("105")])
  expect run_on([in_7, in_12], "--other-code U.S.C. --other-code I.R.C.") == listing([
    lapsed("7 § 101"),
    lapsed("12 § 101"),
    lapsed("12 § 105"),
    flagged("7 § 200", [cites("12 § 105", "7.txt:5")]),
    flagged("7 § 205", [cites("7 § 101", "7.txt:25")]),
    by_hand("7 § 200", "7.txt:5"),
    by_hand("7 § 202", "7.txt:13"),
    by_hand("7 § 203", "7.txt:17"),
    by_hand("7 § 204", "7.txt:21"),
    by_hand("7 § 205", "7.txt:25"),
  ])
}

test "another code's citation takes in an act or a title after it, but not a new sign" {
  in_7 = title_file("7", [
    section("200", "See 12 U.S.C. § 100 and § 101."),
    section("201", "See 12 U.S.C. § 101 of the Banking Act."),
    section("202", "See 42 U.S.C. § 1983 and 101 of title 7."),
    section("203", "See 42 U.S.C. § 1983 and section 101 of title 7."),
    lapsing("101"),
  ])
  expect run_on([in_7], "--other-code U.S.C.") == listing([
    lapsed("7 § 101"),
    flagged("7 § 200", [cites("7 § 101", "7.txt:5")]),
    flagged("7 § 203", [cites("7 § 101", "7.txt:17")]),
    by_hand("7 § 200", "7.txt:5"),
  ])
}
