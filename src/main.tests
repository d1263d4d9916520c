// Tests the command line and what it prints. The other tests that run main are in end_to_end/.
import server/scenarios { CommandResult, run_command, start_command, write_file }
import ./end_to_end/runs { lapsed, listing, run_on, with_sample }
import ./title_files { grants_title, lapsing, section, title_file }

with scenarios

const sample_titles = "title-07.txt title-12.txt title-30.txt"

const sample_list = """
  Review list, through 2027-12-31

  Lapsing sections: 3
    12 § 90 Farm loans [repealed 2010-01-01]
    12 § 101 Small lender grants [sunset 2027-06-30]
    30 § 1 Deregulation Act [repealed 2015-01-01]

  Sections to review: 2
    7 § 10 Exempt income [in force]
      cites 12 § 90 [repealed 2010-01-01] at title-07.txt:5
      cites 12 § 101 [sunset 2027-06-30] at title-07.txt:5, title-07.txt:8
    12 § 102 Reports [in force]
      cites 12 § 101 [sunset 2027-06-30] at title-12.txt:19

  Sections with citations to check by hand: 1
    7 § 11 Interest [in force]
      at title-07.txt:12

  Sections whose repealer is repealed: 2
    12 § 80 Legal rate of interest [in force]
      repealed 2010-01-01 by 30 § 1, itself repealed 2015-01-01 by 30 § 2, which revives it
    12 § 90 Farm loans [repealed 2010-01-01]
      repealed 2010-01-01 by 30 § 1, itself repealed 2015-01-01 by 30 § 2, which doesn't revive it

  """

test "the sample's review list, with its titles in any order" {
  titles = each(sample_titles, "title-30.txt title-07.txt title-12.txt")
  with_sample(() => {
    expect run_command("--before 2028-01-01 {titles}") == CommandResult { stdout: sample_list }
  })
}

test "a sunset on the chosen date isn't before it" {
  with_sample(() => {
    expect not run_command("--before 2027-06-30 {sample_titles}").stdout.contains("12 § 101")
    expect run_command("--before 2027-07-01 {sample_titles}").stdout.contains("cites 12 § 101")
  })
}

test "a heading can't send codes to the terminal" {
  expect run_on([title_file("1", [lapsing("1 A\u{1b}[2J")])])
    == listing([lapsed("1 § 1 A\u{fffd}[2J")])
}

test "a place has its file's name as given, but can't send codes to the terminal" {
  with_sample(() => {
    write_file("a\u{1b}b", title_file("1", [section("1", "See 12 § 101.")]).text)
    list = run_command("--before 2028-01-01 a\u{1b}b ./title-12.txt").stdout
    expect list.contains("] at a\u{fffd}b:5\n") and list.contains("] at ./title-12.txt:19\n")
  })
}

test "a section may have no heading" {
  expect run_on([title_file("1", [lapsing("1")])]) == listing([lapsed("1 § 1")])
}

test "a name starts with a capital, and has only letters, periods and spaces" {
  name = each("12 U.S.C.", "", " U.S.C.", "u.s.c.", ".", "F.2d", "Gov’t", "É.U.", "A&B", "U.\tS.")
  in_7 = title_file("7", [section("10 Grants", "A grant under 12 U.S.C. § 101 is exempt.")])
  outcome = run_on([in_7, grants_title], "--other-code C.F.R. --other-code '{name}'")
  expect outcome.exit_code == 2 and outcome.stdout == ""
  expect outcome.stderr.contains("--other-code")
}

test "the command line needs a date and a title" {
  arguments = each(
    "title-07.txt",
    "--before 2028-01-01",
    "--before 2028-02-30 title-07.txt",
    "--before 0000-01-01 title-07.txt",
  )
  with_sample(() => {
    outcome = run_command(arguments)
    expect outcome.exit_code == 2 and outcome.stdout == ""
  })
}

test "a reader that goes away ends the tool with 141" {
  with_sample(() => {
    process = start_command("--before 2028-01-01 {sample_titles}")
    process.close_output()
    expect process.wait_for_exit(1m) == 141
  })
}
