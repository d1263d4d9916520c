// Whole lists for the ways of citing this code.
import server/scenarios
import /src/title_files { lapsing, section, title_file }
import ./runs { by_hand, cites, flagged, lapsed, listing, run_on }

with scenarios

test "subchapter and art. put a title in doubt, but art and division don't" {
  in_7 = title_file("7", [
    section("200", "See subchapter 12 § 101."),
    section("201", "See art. 12 § 101."),
    section("202", "A work of art 12 § 101 covers is exempt."),
    section("203", "Each division 12 § 101 creates shall report."),
  ])
  in_12 = title_file("12", [lapsing("101")])
  expect run_on([in_7, in_12]) == listing([
    lapsed("12 § 101"),
    flagged("7 § 200", [cites("12 § 101", "7.txt:5")]),
    flagged("7 § 201", [cites("12 § 101", "7.txt:9")]),
    flagged("7 § 202", [cites("12 § 101", "7.txt:13")]),
    flagged("7 § 203", [cites("12 § 101", "7.txt:17")]),
    by_hand("7 § 200", "7.txt:5"),
    by_hand("7 § 201", "7.txt:9"),
  ])
}
