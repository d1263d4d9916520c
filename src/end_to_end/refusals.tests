// What's said of files and records that are refused, and with which exit code.
import server/scenarios { run_command, write_file }
import /src/title_files { TitleFile, section, title_file }
import ./runs { refusal, run_on, with_sample }

with scenarios

test "a revival is refused unless it comes with the repeal of a repealer" {
  in_12 = title_file("12", [
    section("1"),
    section("2", enacted: "2010-01-01", records: ["repeals: 12 § 1"]),
    section("3", enacted: "2015-01-01", records: ["revives: 12 § 1"]),
  ])
  expect run_on([in_12])
    == refusal(1, ["12 § 3 revives 12 § 1, but repeals no earlier repealer of it"])
}

test "a bad line is reported ahead of an earlier section's missing enactment or early sunset" {
  earlier = each("\n\n", "enacted: 2000-01-01\nsunset: 1999-01-01\n")
  text = "title: 7\nsection: 1\n{earlier}section: 2\nenacted: 2000-13-01\n"
  expect run_on([TitleFile { name: "7.txt", text }])
    == refusal(1, ["7.txt:6: expected a date, such as 2027-06-30"])
}

test "a sunset that's indented, or follows a lone carriage return, is refused" {
  indented = title_file("12", [
    section("101 Grants", "Sunset: the director reports on it.\n  Sunset: 2027-6-30"),
  ])
  expect run_on([TitleFile { ..indented, text: indented.text.replace("\n", "\r\n") }])
    == refusal(1, ["12.txt:6: a record can't be indented"])

  lone_return = title_file("12", [section("101 Grants", "A grant is paid.\rsunset: 2027-06-30")])
  expect run_on([lone_return])
    == refusal(1, ["12.txt:5: text follows a carriage return; end each line with LF or CR LF"])
}

test "every bad title is reported, in order, and there's no list" {
  with_sample(() => {
    write_file("bad", "title: 1\nsection: 1\nenacted: soon")
    write_file("latin", [u8(0xa7)])
    bad_date = "bad:3: expected a date, such as 2027-06-30"
    expect run_command("--before 2028-01-01 title-07.txt bad") == refusal(1, [bad_date])
    expect run_command("--before 2028-01-01 gone bad title-07.txt latin")
      == refusal(2, ["gone: no such file or folder", bad_date, "latin: it isn't UTF-8 text"])
  })
}

test "the exit code is the worst file's, wherever that file comes" {
  with_sample(() => {
    write_file("bad", "")
    outcome = run_command("--before 2028-01-01 {each("gone bad", "bad gone", "bad gone bad")}")
    expect outcome.exit_code == 2 and outcome.stdout == ""
  })
}

test "every conflict is reported, and there's no list" {
  with_sample(() => {
    expect run_command("--before 2028-01-01 title-07.txt title-07.txt")
      == refusal(1, ["7 § 10 appears more than once", "7 § 11 appears more than once"])
  })
}
