// What a list makes of enactments, sunsets, repeals and revivals.
import random
import server/scenarios { CommandResult, run_command, write_file }
import /src/drawn { add_slip, draw_files, draw_laws }
import /src/model { model_complaints, model_list }
import /src/title_files { lapsing, section, title_file }
import ./runs { cites, flagged, lapsed, listing, refusal, repealer_repealed, run_on, with_files }

with scenarios

test "a lapse before the date is shown by its first cause, and by the sunset on a tie" {
  in_7 = title_file("7", [
    section("1", "Sections 1 through 6 of title 12 apply.", enacted: "2030-01-01"),
    section("2", "Section 1 applies."),
  ])
  in_12 = title_file("12", [
    lapsing("1", sunset: "2027-12-31"),
    lapsing("2", sunset: "2028-01-01"),
    section("3"),
    lapsing("4", sunset: "2009-12-31"),
    lapsing("5", sunset: "2010-01-01"),
    lapsing("6", sunset: "2010-01-02"),
  ])
  in_30 = title_file("30", [
    section("1", enacted: "2010-01-01", records: [
      "repeals: 12 § 4", "repeals: 12 § 5", "repeals: 12 § 6",
    ]),
    section("2", enacted: "2028-01-01", records: ["repeals: 12 § 3"]),
  ])
  expect run_on([in_7, in_12, in_30]) == listing([
    lapsed("12 § 1", "sunset 2027-12-31"),
    lapsed("12 § 4", "sunset 2009-12-31"),
    lapsed("12 § 5", "sunset 2010-01-01"),
    lapsed("12 § 6", "repealed 2010-01-01"),
    flagged(
      "7 § 1",
      [
        cites("12 § 1", "7.txt:5", "sunset 2027-12-31"),
        cites("12 § 4", "7.txt:5", "sunset 2009-12-31"),
        cites("12 § 5", "7.txt:5", "sunset 2010-01-01"),
        cites("12 § 6", "7.txt:5", "repealed 2010-01-01"),
      ],
      "not yet enacted",
    ),
  ])
}

test "a repeal or a revival outlasts its act, and no revival undoes a sunset or that day's repeal" {
  in_30 = title_file("30", [
    section("1", enacted: "2010-01-01", records: [
      "repeals: 12 § 1", "repeals: 12 § 2", "repeals: 12 § 3",
    ]),
    section("2", enacted: "2015-01-01", records: [
      "sunset: 2020-01-01", "repeals: 30 § 1", "revives: 12 § 1", "revives: 12 § 2",
      "revives: 12 § 3",
    ]),
    section("3", enacted: "2015-01-01", records: [
      "sunset: 2016-01-01", "repeals: 12 § 3", "repeals: 12 § 4",
    ]),
  ])
  in_12 =
    title_file("12", [section("1"), lapsing("2", sunset: "2012-01-01"), section("3"), section("4")])
  expect run_on([in_30, in_12]) == listing([
    lapsed("12 § 2", "sunset 2012-01-01"),
    lapsed("12 § 3", "repealed 2015-01-01"),
    lapsed("12 § 4", "repealed 2015-01-01"),
    lapsed("30 § 1", "repealed 2015-01-01"),
    lapsed("30 § 2", "sunset 2020-01-01"),
    lapsed("30 § 3", "sunset 2016-01-01"),
    repealer_repealed(
      "12 § 1",
      "in force",
      "repealed 2010-01-01 by 30 § 1, itself repealed 2015-01-01 by 30 § 2, which revives it",
    ),
    repealer_repealed(
      "12 § 2",
      "sunset 2012-01-01",
      "repealed 2010-01-01 by 30 § 1, itself repealed 2015-01-01 by 30 § 2, which revives it",
    ),
    repealer_repealed(
      "12 § 3",
      "repealed 2015-01-01",
      "repealed 2010-01-01 by 30 § 1, itself repealed 2015-01-01 by 30 § 2, which revives it",
    ),
  ])
}

test "a drawn code with slips gets the model's complaints, or else its list" (seed: u64) {
  with_files([], () => {
    var rng = random.new(seed)
    var laws = draw_laws(edit rng)
    for _ in 0..3 {
      add_slip(edit laws, edit rng)
      files = draw_files(laws, edit rng)
      for file, text in files { write_file("{file}", text) }

      outcome = run_command("--before 2005-01-02 0 1 2 3 4 5")
      complaints = model_complaints(laws, files)
      if complaints.is_empty() {
        expect outcome == CommandResult { stdout: model_list(laws, files, 2005) }
      } else {
        expect outcome.exit_code == 1 and outcome.stdout == ""
        expect outcome.stderr.lines().sorted() == refusal(1, complaints).stderr.lines().sorted()
      }
    }
  })
}
