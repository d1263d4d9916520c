// The wordings that the tests of citations share.

pub fn each_plural() -> Text {
  each("§§ ", "§§", "sections ", "SECTIONS ", "Secs. ", "secs.", "ss. ")
}

pub fn each_list_joiner() -> Text { each(each_clear_list_joiner(), ",", "/", " AND ", " OR ") }

// These leave no doubt about the next citation's title, unlike those in "§ 101,12 § 102" and
// "§ 12 AND § 101".
pub fn each_clear_list_joiner() -> Text {
  each(", ", "; ", " and ", ", or ", " and/or ", " AND/OR ", " nor ", " Nor ", " & ")
}

pub fn each_range_joiner() -> Text {
  words = each(
    "through",
    "thru",
    "to",
    "up to",
    "through and including",
    "to and including",
    "up to and including",
  )
  each(" {words} ", ", {words} ", " {words.upper_ascii()} ")
}

pub fn each_dash() -> Text {
  each(" - ", "- ", "–", "—", "\u{2010}", "\u{2011}", "\u{2012}", "\u{2212}")
}
