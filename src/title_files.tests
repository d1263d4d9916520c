// Writes the titles' files that tests sweep.

pub data TitleFile { name: Text, text: Text }

pub fn title_file(number: Str, sections: [Text]) -> TitleFile {
  TitleFile { name: "{number}.txt", text: "title: {number}\n" + sections.join("") }
}

// Writes a blank line, and then a line each for the heading, the enactment, any other records and
// any text. The heading starts with the section's number.
pub fn section(
  heading: Str,
  text: Str = "",
  enacted: Str = "2000-01-01",
  records: [Str] = [],
) -> Text {
  "\nsection: {heading}\nenacted: {enacted}\n"
    + records.map(record => "{record}\n").join("")
    + if text.is_empty() { "" } else { "  {text}\n" }
}

pub fn lapsing(heading: Str, text: Str = "", sunset: Str = "2027-06-30") -> Text {
  section(heading, text, records: ["sunset: {sunset}"])
}

// What most tests cite. Only § 101 lapses.
pub const grants_sections: List<Text> = [
  section("100 Definitions"),
  lapsing("101 Grants"),
  section("105 Audits"),
]

pub const grants_title = title_file("12", grants_sections)
