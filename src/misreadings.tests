// What README.md says goes wrong with no warning. None of these answers is the right one, so when
// one is mended, take it out of both places.
import ./two_titles { outcome }

test "some ways of citing aren't seen" {
  text = each(
    "the preceding section",
    "this chapter",
    "subdivision 105(a)",
    "section(s) 105",
    "Section No. 101",
    "sec-\n  tion 101",
    "section\u{200b} 101",
  )
  expect outcome(text) == ""
}

test "part of a citation may be lost" {
  text = each(
    "§ 100 (et seq.)",
    "§ 100 et.seq.",
    "§ 100 (or 105)",
    "section 100 plus 105",
    "section 100; and also 105",
    "section 100 or, as the case may be, 105",
  )
  expect outcome(text) == "7:100"
  expect outcome("sections 100 to 101, both inclusive, and 105") == "7:100 7:101"
  expect outcome("§§ 99, 101a-c") == "7:99 7:101a"
  expect outcome("subsection (a) of section 100 through subsection (b) of section 105")
    == "7:100 7:105"
  expect outcome("section 100 through the end of section 105") == "7:100 7:105"
}

test "some wordings are read as other sections" {
  expect outcome("§ 101, 15 days") == "7:15 7:101"
  expect outcome("comply with this section 15 days after") == "7:15"
  expect outcome("§ 101-a") == "7:101"
  expect outcome(each("12 V.S.A. chapter 6, section 101", "12 V.S.A. at § 101")) == "7:101"
  expect outcome(each("Title XII, § 101", "17-A § 101")) == "7:101"
  expect outcome("paragraph 12 § 101") == "12:101"
  expect outcome("a reference in section 99 to section 101 of title 12") == "12:99 12:100 12:101"
  expect outcome("SECTIONS 5, 10, AND 12 EXCEPT § 100") == "7:5 7:10 12:100"
  expect outcome("§ 10{each("\u{2011}", "-\n  ")}15") == "7:10 7:10-15 7:12 7:15"
  expect outcome("12 C.F.R. § 101") == "12:101"
}

test "a citation may be given to the wrong code" {
  expect outcome("40 C.F.R. parts 60 and 61, § 101", ["C.F.R."]) == "7:101"
  expect outcome("sections 99, 100 and 101 I.R.C.", ["I.R.C."]) == "7:99 7:100"

  text = each(
    "apply 42 U.S.C. § 5 to 101",
    "42 U.S.C. § 1983 and 101 of title 7",
    "42 U.S.C. § 5 through section 101",
    "under title 42 U.S.C. Section 101 applies",
  )
  expect outcome(text, ["U.S.C."]) == ""
}
