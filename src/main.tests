// These tests run the real main on a simulated machine.
import random
import server/scenarios { CommandResult, run_command, start_command, write_file }
import ./drawn { add_slip, draw_files, draw_laws }
import ./end_to_end/runs { run_on }
import ./model { model_complaints, model_list }
import ./title_files { grants_title, section, title_file }

const sample = embed "../sample/"
const sample_titles = "title-07.txt title-12.txt title-30.txt"

fn with_sample(scene: fn()) {
  scenarios.run(main, autostart: false, () => {
    for (name, contents) in sample { write_file(name, contents) }
    scene()
  })
}

const sample_list = """
  Review list, through 2027-12-31

  Lapsing sections: 3
    12 § 90 Farm loans [repealed 2010-01-01]
    12 § 101 Small lender grants [sunset 2027-06-30]
    30 § 1 Deregulation Act [repealed 2015-01-01]

  Sections to review: 2
    7 § 10 Exempt income [in force]
      cites 12 § 90 [repealed 2010-01-01] at title-07.txt:5
      cites 12 § 101 [sunset 2027-06-30] at title-07.txt:5, title-07.txt:8
    12 § 102 Reports [in force]
      cites 12 § 101 [sunset 2027-06-30] at title-12.txt:19

  Sections with citations to check by hand: 1
    7 § 11 Interest [in force]
      at title-07.txt:12

  Sections whose repealer is repealed: 2
    12 § 80 Legal rate of interest [in force]
      repealed 2010-01-01 by 30 § 1, itself repealed 2015-01-01 by 30 § 2, which revives it
    12 § 90 Farm loans [repealed 2010-01-01]
      repealed 2010-01-01 by 30 § 1, itself repealed 2015-01-01 by 30 § 2, which doesn't revive it

  """

test "the sample's review list, with its titles in any order" with scenarios {
  titles = each(sample_titles, "title-30.txt title-07.txt title-12.txt")
  with_sample(() => {
    expect run_command("--before 2028-01-01 {titles}") == CommandResult { stdout: sample_list }
  })
}

test "a sunset on the chosen date isn't before it" with scenarios {
  with_sample(() => {
    expect not run_command("--before 2027-06-30 {sample_titles}").stdout.contains("12 § 101")
    expect run_command("--before 2027-07-01 {sample_titles}").stdout.contains("cites 12 § 101")
  })
}

test "a heading can't send codes to the terminal" with scenarios {
  with_sample(() => {
    write_file("odd", "title: 1\nsection: 1 A\u{1b}[2J\nenacted: 2000-01-01\nsunset: 2001-01-01")
    expect run_command("--before 2028-01-01 odd").stdout.contains("1 § 1 A\u{fffd}[2J [sunset")
  })
}

test "a place has its file's name as given, but can't send codes to the terminal" with scenarios {
  with_sample(() => {
    write_file("a\u{1b}b", "title: 1\nsection: 1\nenacted: 2000-01-01\n  See 12 § 101.")
    list = run_command("--before 2028-01-01 a\u{1b}b ./title-12.txt").stdout
    expect list.contains("] at a\u{fffd}b:4\n") and list.contains("] at ./title-12.txt:19\n")
  })
}

test "a section may have no heading" with scenarios {
  with_sample(() => {
    write_file("bare", "title: 1\nsection: 1\nenacted: 2000-01-01\nsunset: 2001-01-01")
    expect run_command("--before 2028-01-01 bare").stdout
      .contains("\n  1 § 1 [sunset 2001-01-01]\n")
  })
}

test "a name starts with a capital, and has only letters, periods and spaces" with scenarios {
  name = each("12 U.S.C.", "", " U.S.C.", "u.s.c.", ".", "F.2d", "Gov’t", "É.U.", "A&B", "U.\tS.")
  in_7 = title_file("7", [section("10 Grants", "A grant under 12 U.S.C. § 101 is exempt.")])
  outcome = run_on([in_7, grants_title], "--other-code C.F.R. --other-code '{name}'")
  expect outcome.exit_code == 2 and outcome.stdout == ""
  expect outcome.stderr.contains("--other-code")
}

fn refusal(exit_code: u8, messages: [Str]) -> CommandResult {
  CommandResult { exit_code, stderr: messages.map(message => "sunset-sweep: {message}\n").join("") }
}

test "every bad title is reported, in order, and there's no list" with scenarios {
  with_sample(() => {
    write_file("bad", "title: 1\nsection: 1\nenacted: soon")
    write_file("latin", [u8(0xa7)])
    bad_date = "bad:3: expected a date, such as 2027-06-30"
    expect run_command("--before 2028-01-01 title-07.txt bad") == refusal(1, [bad_date])
    expect run_command("--before 2028-01-01 gone bad title-07.txt latin")
      == refusal(2, ["gone: no such file or folder", bad_date, "latin: it isn't UTF-8 text"])
  })
}

test "the exit code is the worst file's, wherever that file comes" with scenarios {
  with_sample(() => {
    write_file("bad", "")
    outcome = run_command("--before 2028-01-01 {each("gone bad", "bad gone", "bad gone bad")}")
    expect outcome.exit_code == 2 and outcome.stdout == ""
  })
}

test "every conflict is reported, and there's no list" with scenarios {
  with_sample(() => {
    expect run_command("--before 2028-01-01 title-07.txt title-07.txt")
      == refusal(1, ["7 § 10 appears more than once", "7 § 11 appears more than once"])
  })
}

test "a drawn code with slips gets the model's complaints, or else its list" (seed: u64)
    with scenarios {
  scenarios.run(main, autostart: false, () => {
    var rng = random.new(seed)
    var laws = draw_laws(edit rng)
    for _ in 0..3 {
      add_slip(edit laws, edit rng)
      files = draw_files(laws, edit rng)
      for file, text in files { write_file("{file}", text) }

      outcome = run_command("--before 2005-01-02 0 1 2 3 4 5")
      complaints = model_complaints(laws, files)
      if complaints.is_empty() {
        expect outcome == CommandResult { stdout: model_list(laws, files, 2005) }
      } else {
        expect outcome.exit_code == 1 and outcome.stdout == ""
        expect outcome.stderr.lines().sorted() == refusal(1, complaints).stderr.lines().sorted()
      }
    }
  })
}

test "the command line needs a date and a title" with scenarios {
  arguments = each(
    "title-07.txt",
    "--before 2028-01-01",
    "--before 2028-02-30 title-07.txt",
    "--before 0000-01-01 title-07.txt",
  )
  with_sample(() => {
    outcome = run_command(arguments)
    expect outcome.exit_code == 2 and outcome.stdout == ""
  })
}

test "a reader that goes away ends the tool with 141" with scenarios {
  with_sample(() => {
    process = start_command("--before 2028-01-01 {sample_titles}")
    process.close_output()
    expect process.wait_for_exit(1m) == 141
  })
}
