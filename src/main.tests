// These tests run the real main on a simulated machine.
import random
import server/scenarios { CommandResult, run_command, start_command, write_file }
import ./drawn { add_slip, draw_files, draw_laws }
import ./model { model_complaints, model_list }

const sample = embed "../sample/"
const sample_titles = "title-07.txt title-12.txt title-30.txt"

fn with_sample(scene: fn()) {
  scenarios.run(main, autostart: false, () => {
    for (name, contents) in sample { write_file(name, contents) }
    scene()
  })
}

const sample_list = """
  Review list, through 2027-12-31

  Lapsing sections: 3
    12 § 90 Farm loans [repealed 2010-01-01]
    12 § 101 Small lender grants [sunset 2027-06-30]
    30 § 1 Deregulation Act [repealed 2015-01-01]

  Sections to review: 2
    7 § 10 Exempt income [in force]
      cites 12 § 90 [repealed 2010-01-01] at title-07.txt:5
      cites 12 § 101 [sunset 2027-06-30] at title-07.txt:5, title-07.txt:8
    12 § 102 Reports [in force]
      cites 12 § 101 [sunset 2027-06-30] at title-12.txt:19

  Sections with citations to check by hand: 1
    7 § 11 Interest [in force]
      at title-07.txt:12

  Sections whose repealer is repealed: 2
    12 § 80 Legal rate of interest [in force]
      repealed 2010-01-01 by 30 § 1, itself repealed 2015-01-01 by 30 § 2, which revives it
    12 § 90 Farm loans [repealed 2010-01-01]
      repealed 2010-01-01 by 30 § 1, itself repealed 2015-01-01 by 30 § 2, which doesn't revive it

  """

test "the sample's review list, with its titles in any order" with scenarios {
  titles = each(sample_titles, "title-30.txt title-07.txt title-12.txt")
  with_sample(() => {
    expect run_command("--before 2028-01-01 {titles}") == CommandResult { stdout: sample_list }
  })
}

test "a sunset on the chosen date isn't before it" with scenarios {
  with_sample(() => {
    expect not run_command("--before 2027-06-30 {sample_titles}").stdout.contains("12 § 101")
    expect run_command("--before 2027-07-01 {sample_titles}").stdout.contains("cites 12 § 101")
  })
}

test "a heading can't send codes to the terminal" with scenarios {
  with_sample(() => {
    write_file("odd", "title: 1\nsection: 1 A\u{1b}[2J\nenacted: 2000-01-01\nsunset: 2001-01-01")
    expect run_command("--before 2028-01-01 odd").stdout.contains("1 § 1 A\u{fffd}[2J [sunset")
  })
}

test "a place has its file's name as given, but can't send codes to the terminal" with scenarios {
  with_sample(() => {
    write_file("a\u{1b}b", "title: 1\nsection: 1\nenacted: 2000-01-01\n  See 12 § 101.")
    list = run_command("--before 2028-01-01 a\u{1b}b ./title-12.txt").stdout
    expect list.contains("] at a\u{fffd}b:4\n") and list.contains("] at ./title-12.txt:19\n")
  })
}

test "a section may have no heading" with scenarios {
  with_sample(() => {
    write_file("bare", "title: 1\nsection: 1\nenacted: 2000-01-01\nsunset: 2001-01-01")
    expect run_command("--before 2028-01-01 bare").stdout
      .contains("\n  1 § 1 [sunset 2001-01-01]\n")
  })
}

fn section(heading: Str, lines: Str = "") -> Text {
  "\nsection: {heading}\nenacted: 2000-01-01\n{lines}"
}

fn lapsing(heading: Str) -> Text { section(heading, "sunset: 2027-06-30\n") }

// Sweeps files that are named for their titles.
fn run_on(titles: [(Int, Text)], options: Str = "") -> CommandResult {
  for (number, text) in titles { write_file("{number}.txt", text) }
  files = titles.map(((number, _)) => "{number}.txt").join(" ")
  run_command("--before 2028-01-01 {options} {files}")
}

// The outcome when one section lapses, and the others that are listed are in force. Each one
// comes with its places.
fn listing(
  by_hand: [(Str, Str)],
  flagged: [(Str, Str)] = [],
  lapsed: Str = "12 § 101",
) -> CommandResult {
  cites = "    cites {lapsed} [sunset 2027-06-30]"
  CommandResult {
    stdout: "Review list, through 2027-12-31\n"
      + "\nLapsing sections: 1\n  {lapsed} Grants [sunset 2027-06-30]\n"
      + "\nSections to review: {flagged.size}\n"
      + flagged.map(((name, places)) => "  {name} [in force]\n{cites} at {places}\n").join("")
      + "\nSections with citations to check by hand: {by_hand.size}\n"
      + by_hand.map(((name, places)) => "  {name} [in force]\n    at {places}\n").join("")
      + "\nSections whose repealer is repealed: 0\n",
  }
}

// Sweeps title 12, and a title 7 whose sections are numbered from 10. Each has a heading and a
// text.
fn run_citing(options: Str, sections: [(Str, Str)]) -> CommandResult {
  var in_7 = "title: 7\n"
  for at, (heading, text) in sections {
    in_7.add("\nsection: {10 + at} {heading}\nenacted: 2010-01-01\n  {text}\n")
  }

  in_12 =
    "title: 12\n" + section("100 Definitions") + lapsing("101 Grants") + section("105 Reports")
  run_on([(7, in_7), (12, in_12)], options)
}

test "a citation of another code raises no flag, and one of this code still does" with scenarios {
  scenarios.run(main, autostart: false, () => {
    outcome = run_citing("--other-code U.S.C.", [
      ("Federal grants", "A grant under 12 U.S.C. § 101 is exempt."),
      ("State grants", "A grant under 12 § 101 is exempt."),
    ])
    expect outcome == listing([], flagged: [("7 § 11 State grants", "7.txt:9")])
  })
}

test "another code's lists, ranges and words are passed over only if it's named" with scenarios {
  sections = [
    ("Medicaid", "Aid is paid under 42 U.S.C. 1396 et seq."),
    ("Banks", "A bank shall obey 12 U.S.C. §§ 100 through 105."),
    ("Lenders", "A lender is defined in 12 U.S.C. § 100(a), 101, or 999."),
    ("Audits", "An audit follows 12 U.S.C. sec. 101."),
  ]
  scenarios.run(main, autostart: false, () => {
    expect run_citing("--other-code U.S.C.", sections) == listing([])
    expect run_citing("", sections)
      == listing(
        [
          ("7 § 10 Medicaid", "7.txt:5"),
          ("7 § 12 Lenders", "7.txt:13"),
          ("7 § 13 Audits", "7.txt:17"),
        ],
        flagged: [("7 § 11 Banks", "7.txt:9")],
      )
  })
}

test "several codes may be named, and one that isn't is read as ever" with scenarios {
  scenarios.run(main, autostart: false, () => {
    outcome = run_citing("--other-code C.F.R. --other-code 'Fed. Reg.'", [
      ("Rules", "The rules in 12 C.F.R. 101 apply."),
      ("Notice", "Notice was given at 85 Fed. Reg. 1234."),
      ("Grants", "A grant under 12 U.S.C. § 101 is exempt."),
      ("Acts", "The act is printed at 124 Stat. 119."),
    ])
    expect outcome
      == listing([("7 § 13 Acts", "7.txt:17")], flagged: [("7 § 12 Grants", "7.txt:13")])
  })
}

test "a name matches whole and letter for letter, however it's spaced" with scenarios {
  scenarios.run(main, autostart: false, () => {
    outcome = run_citing("--other-code U.S.C.", [
      ("Spaced", "A grant under 12 U. S.\n  C. § 101 is exempt."),
      ("Annotated", "A grant under 12 U.S.C.A. § 101 is exempt."),
      ("Bare", "A grant under 12 USC § 101 is exempt."),
    ])
    expect outcome
      == listing([], flagged: [("7 § 11 Annotated", "7.txt:10"), ("7 § 12 Bare", "7.txt:14")])
  })
}

test "a paragraph that cites only another code isn't among a section's places" with scenarios {
  paragraphs = [
    "A grant under 12 U.S.C. § 101 is exempt.",
    "So is one under section 101 of title 12.",
    "So is aid under 42 U.S.C. § 1396a(a)(10).",
    "So is a loan under section 5 of the Banking Act.",
  ]
  scenarios.run(main, autostart: false, () => {
    expect run_citing("--other-code U.S.C.", [("Grants", paragraphs.join("\n\n  "))])
      == listing([("7 § 10 Grants", "7.txt:11")], flagged: [("7 § 10 Grants", "7.txt:7")])
  })
}

test "a name starts with a capital, and has only letters, periods and spaces" with scenarios {
  name = each("12 U.S.C.", "", " U.S.C.", "u.s.c.", ".", "F.2d", "Gov’t", "É.U.", "A&B", "U.\tS.")
  scenarios.run(main, autostart: false, () => {
    outcome = run_citing("--other-code C.F.R. --other-code '{name}'", [
      ("Grants", "A grant under 12 U.S.C. § 101 is exempt."),
    ])
    expect outcome.exit_code == 2 and outcome.stdout == ""
    expect outcome.stderr.contains("--other-code")
  })
}

// A title with no headings. The sections that have a * lapse, and the texts are numbered from 200.
fn bare_title(title: Int, numbers: Str, texts: [Str] = []) -> (Int, Text) {
  var file = "title: {title}\n"
  for number in numbers.words() {
    file.add(
      if number.strip_suffix("*") is some(lapsed) { lapsing(lapsed) } else { section(number) }
    )
  }

  for at, text in texts { file.add(section("{200 + at}", "  {text}\n")) }
  (title, file)
}

test "naming another code doesn't hide a citation that may be this code's" with scenarios {
  titles = [
    bare_title(7, "101*", [
      "Relief lies under 42 U.S.C. § 1983 and 101 of this title.",
      "This is subject to title 42 U.S.C. Section 101 of this title applies.",
      "The board shall apply 42 U.S.C. § 5 to section 101.",
      "A reference in 12 V.S.A. § 100 to section 1813 of title 12 U.S.C. includes its amendments.",
      "A bank shall obey 12 U.S.C. § 100 through § 105.",
      "A bank shall obey 12 U.S.C. §§ 100 to 105.",
      "A bank shall obey 12 U.S.C. § 100 to 12 U.S.C. § 105.",
    ]),
    bare_title(12, "100 101* 105"),
  ]
  stdout = """
    Review list, through 2027-12-31

    Lapsing sections: 2
      7 § 101 [sunset 2027-06-30]
      12 § 101 [sunset 2027-06-30]

    Sections to review: 0

    Sections with citations to check by hand: 4
      7 § 200 [in force]
        at 7.txt:9
      7 § 201 [in force]
        at 7.txt:13
      7 § 202 [in force]
        at 7.txt:17
      7 § 203 [in force]
        at 7.txt:21

    Sections whose repealer is repealed: 0

    """
  scenarios.run(main, autostart: false, () => {
    expect run_on(titles, "--other-code U.S.C.") == CommandResult { stdout }
  })
}

test "another code's title isn't a section, and a sign after its part raises no flag"
    with scenarios {
  titles = [
    bare_title(7, "29* 101*", [
      "An employer shall comply with section 101 and 29 C.F.R. part 1910.",
      "An employer shall comply with section 101 and 40 C.F.R. part 60.",
      "An employer shall comply with 40 C.F.R. part 60, § 101.",
    ]),
  ]
  stdout = """
    Review list, through 2027-12-31

    Lapsing sections: 2
      7 § 29 [sunset 2027-06-30]
      7 § 101 [sunset 2027-06-30]

    Sections to review: 2
      7 § 200 [in force]
        cites 7 § 101 [sunset 2027-06-30] at 7.txt:13
      7 § 201 [in force]
        cites 7 § 101 [sunset 2027-06-30] at 7.txt:17

    Sections with citations to check by hand: 1
      7 § 202 [in force]
        at 7.txt:21

    Sections whose repealer is repealed: 0

    """
  scenarios.run(main, autostart: false, () => {
    expect run_on(titles, "--other-code C.F.R.") == CommandResult { stdout }
  })
}

test "a name with no title, or after a comma, raises no flag but is checked by hand"
    with scenarios {
  titles = [
    bare_title(7, "101*", [
      "A bank shall obey 12 U.S.C. (2018) § 101.",
      "Benefits are exempt under I.R.C. § 101.",
      "A defense lies under 17-A M.R.S. § 101.",
      "A bank shall obey section 101 of title 12, United States Code.",
      "Relief lies under 42 U.S.C., § 1983.",
      "A bank shall obey section 101 of title 12, as amended.",
    ]),
    bare_title(12, "101*"),
  ]
  stdout = """
    Review list, through 2027-12-31

    Lapsing sections: 2
      7 § 101 [sunset 2027-06-30]
      12 § 101 [sunset 2027-06-30]

    Sections to review: 1
      7 § 205 [in force]
        cites 12 § 101 [sunset 2027-06-30] at 7.txt:29

    Sections with citations to check by hand: 5
      7 § 200 [in force]
        at 7.txt:9
      7 § 201 [in force]
        at 7.txt:13
      7 § 202 [in force]
        at 7.txt:17
      7 § 203 [in force]
        at 7.txt:21
      7 § 204 [in force]
        at 7.txt:25

    Sections whose repealer is repealed: 0

    """
  options =
    "--other-code U.S.C. --other-code I.R.C. --other-code M.R.S. --other-code 'United States Code'"
  scenarios.run(main, autostart: false, () => {
    expect run_on(titles, options) == CommandResult { stdout }
  })
}

fn refusal(exit_code: u8, messages: [Str]) -> CommandResult {
  CommandResult { exit_code, stderr: messages.map(message => "sunset-sweep: {message}\n").join("") }
}

test "a sunset that's indented, or follows a lone carriage return, is refused" with scenarios {
  windows = (
    "title: 12\n" + section("101 Grants", "  Sunset: the director reports on it.\n")
  ).replace("\n", "\r\n")
  lone_return = "title: 12\n" + section("101 Grants", "  A grant is paid.\rsunset: 2027-06-30\n")
  scenarios.run(main, autostart: false, () => {
    expect run_on([(12, windows + "  Sunset: 2027-6-30\r\n")])
      == refusal(1, ["12.txt:6: a record can't be indented"])
    expect run_on([(12, lone_return)])
      == refusal(1, ["12.txt:5: text follows a carriage return; end each line with LF or CR LF"])
  })
}

test "every bad title is reported, in order, and there's no list" with scenarios {
  with_sample(() => {
    write_file("bad", "title: 1\nsection: 1\nenacted: soon")
    write_file("latin", [u8(0xa7)])
    bad_date = "bad:3: expected a date, such as 2027-06-30"
    expect run_command("--before 2028-01-01 title-07.txt bad") == refusal(1, [bad_date])
    expect run_command("--before 2028-01-01 gone bad title-07.txt latin")
      == refusal(2, ["gone: no such file or folder", bad_date, "latin: it isn't UTF-8 text"])
  })
}

test "the exit code is the worst file's, wherever that file comes" with scenarios {
  with_sample(() => {
    write_file("bad", "")
    outcome = run_command("--before 2028-01-01 {each("gone bad", "bad gone", "bad gone bad")}")
    expect outcome.exit_code == 2 and outcome.stdout == ""
  })
}

test "every conflict is reported, and there's no list" with scenarios {
  with_sample(() => {
    expect run_command("--before 2028-01-01 title-07.txt title-07.txt")
      == refusal(1, ["7 § 10 appears more than once", "7 § 11 appears more than once"])
  })
}

test "a drawn code with slips gets the model's complaints, or else its list" (seed: u64)
    with scenarios {
  scenarios.run(main, autostart: false, () => {
    var rng = random.new(seed)
    var laws = draw_laws(edit rng)
    for _ in 0..3 {
      add_slip(edit laws, edit rng)
      files = draw_files(laws, edit rng)
      for file, text in files { write_file("{file}", text) }

      outcome = run_command("--before 2005-01-02 0 1 2 3 4 5")
      complaints = model_complaints(laws, files)
      if complaints.is_empty() {
        expect outcome == CommandResult { stdout: model_list(laws, files, 2005) }
      } else {
        expect outcome.exit_code == 1 and outcome.stdout == ""
        expect outcome.stderr.lines().sorted() == refusal(1, complaints).stderr.lines().sorted()
      }
    }
  })
}

test "the command line needs a date and a title" with scenarios {
  arguments = each(
    "title-07.txt",
    "--before 2028-01-01",
    "--before 2028-02-30 title-07.txt",
    "--before 0000-01-01 title-07.txt",
  )
  with_sample(() => {
    outcome = run_command(arguments)
    expect outcome.exit_code == 2 and outcome.stdout == ""
  })
}

test "a reader that goes away ends the tool with 141" with scenarios {
  with_sample(() => {
    process = start_command("--before 2028-01-01 {sample_titles}")
    process.close_output()
    expect process.wait_for_exit(1m) == 141
  })
}
