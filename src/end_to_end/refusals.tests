// What's said of files and records that are refused, and with which exit code.
import server/scenarios
import /src/title_files { TitleFile, section, title_file }
import ./runs { refusal, run_on }

with scenarios

test "a revival is refused unless it comes with the repeal of a repealer" {
  in_12 = title_file("12", [
    section("1"),
    section("2", enacted: "2010-01-01", records: ["repeals: 12 § 1"]),
    section("3", enacted: "2015-01-01", records: ["revives: 12 § 1"]),
  ])
  expect run_on([in_12])
    == refusal(1, ["12 § 3 revives 12 § 1, but repeals no earlier repealer of it"])
}

test "a bad line is reported ahead of an earlier section's missing enactment or early sunset" {
  earlier = each("\n\n", "enacted: 2000-01-01\nsunset: 1999-01-01\n")
  text = "title: 7\nsection: 1\n{earlier}section: 2\nenacted: 2000-13-01\n"
  expect run_on([TitleFile { name: "7.txt", text }])
    == refusal(1, ["7.txt:6: expected a date, such as 2027-06-30"])
}

test "a sunset that's indented, or follows a lone carriage return, is refused" {
  indented = title_file("12", [
    section("101 Grants", "Sunset: the director reports on it.\n  Sunset: 2027-6-30"),
  ])
  expect run_on([TitleFile { ..indented, text: indented.text.replace("\n", "\r\n") }])
    == refusal(1, ["12.txt:6: a record can't be indented"])

  lone_return = title_file("12", [section("101 Grants", "A grant is paid.\rsunset: 2027-06-30")])
  expect run_on([lone_return])
    == refusal(1, ["12.txt:5: text follows a carriage return; end each line with LF or CR LF"])
}
