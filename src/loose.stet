// Recognizes the citations that a Finder doesn't follow, which have to be checked by hand.
part of references

const citing_words: List<Text> = ["section", "sections", "sec", "secs", "title", "titles", "tit"]

// Whether the paragraph cites in a way that a Finder doesn't follow: a list or a range after §§, or
// words such as "section 101 of title 12".
pub fn has_loose_citation(paragraph: Str) -> Bool {
  var previous: Str = ""
  for word in paragraph.words() {
    if previous == "§" and word == "§" { return true }
    if word.get(0) is some('1'..='9') and ends_with_citing_word(previous) { return true }
    previous = word
  }

  false
}

fn ends_with_citing_word(text: Str) -> Bool {
  word = alphanumeric_end(text.trim_suffix("."))
  citing_words.any(citing => word.equals_no_case_ascii(citing))
}
