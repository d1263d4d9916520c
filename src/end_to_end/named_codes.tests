// Whole lists when other codes are named.
import server/scenarios
import /src/title_files { lapsing, section, title_file }
import ./runs { by_hand, cites, flagged, lapsed, listing, run_on }

with scenarios

test "a sign after a named code's division, or any other part, raises no flag" {
  in_7 = title_file("7", [
    section("200", "See 22 C.C.R. division 4, § 101."),
    section("201", "See 22 C.C.R. div. 4, ch. 15, section 101."),
    section("202", "See 22 C.C.R. subtitle B, subch. 2, subpt. C, § 101."),
    section("203", "See 22 C.C.R. art 3, § 101."),
    section("204", "See 22 C.C.R. division 4 and section 101 of this title."),
    lapsing("101"),
  ])
  expect run_on([in_7], "--other-code C.C.R.") == listing([
    lapsed("7 § 101"),
    flagged("7 § 204", [cites("7 § 101", "7.txt:21")]),
    by_hand("7 § 200", "7.txt:5"),
    by_hand("7 § 201", "7.txt:9"),
    by_hand("7 § 202", "7.txt:13"),
    by_hand("7 § 203", "7.txt:17"),
  ])
}

test "a second sign, of this or a name that comes last may leave the code in doubt" {
  in_7 = title_file("7", [
    section("200", "See 12 U.S.C. § 100 to 12 § 105."),
    section("201", "See 12 U.S.C. § 100 through 12 § 105."),
    section("202", "See 42 U.S.C. § 1983 through § 101."),
    section("203", "See 42 U.S.C. § 1983 (and 101 of this title)."),
    section("204", "See § 101 of the I.R.C."),
    section("205", "See section 101, I.R.C. § 5."),
    section("206", "See § 101 of 12 U.S.C."),
    lapsing("101"),
  ])
  in_12 = title_file("12", [lapsing("101"), lapsing("105")])
  expect run_on([in_7, in_12], "--other-code U.S.C. --other-code I.R.C.") == listing([
    lapsed("7 § 101"),
    lapsed("12 § 101"),
    lapsed("12 § 105"),
    flagged("7 § 200", [cites("12 § 105", "7.txt:5")]),
    flagged("7 § 205", [cites("7 § 101", "7.txt:25")]),
    by_hand("7 § 200", "7.txt:5"),
    by_hand("7 § 202", "7.txt:13"),
    by_hand("7 § 203", "7.txt:17"),
    by_hand("7 § 204", "7.txt:21"),
    by_hand("7 § 205", "7.txt:25"),
  ])
}

test "another code's citation takes in an act or a title after it, but not a new sign" {
  in_7 = title_file("7", [
    section("200", "See 12 U.S.C. § 100 and § 101."),
    section("201", "See 12 U.S.C. § 101 of the Banking Act."),
    section("202", "See 42 U.S.C. § 1983 and 101 of title 7."),
    section("203", "See 42 U.S.C. § 1983 and section 101 of title 7."),
    lapsing("101"),
  ])
  expect run_on([in_7], "--other-code U.S.C.") == listing([
    lapsed("7 § 101"),
    flagged("7 § 200", [cites("7 § 101", "7.txt:5")]),
    flagged("7 § 203", [cites("7 § 101", "7.txt:17")]),
    by_hand("7 § 200", "7.txt:5"),
  ])
}
