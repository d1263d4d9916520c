// Recognizes the parts of a code, such as "chapter 5".
//
// There are two lists of words here, which overlap but can't be merged. Beside another code's name
// or a citation's "of", such a word is hardly ever prose, so any of them counts. Before one of this
// code's titles it often is, as in "each division 12 § 101 creates" and "a work of art 12 § 101
// covers", so only a few do.
part of references

// These count when telling whose citation it is, and each may have a period or not.
const part_words: List<Text> = [
  "part", "subpart", "pt", "subpt", "chapter", "subchapter", "ch", "subch", "article", "art",
  "title", "subtitle", "tit", "division", "div",
]

// These put the title after them in doubt, and a period counts. "Art" and "this chapter." don't.
const title_doubting_words: List<Text> = ["part", "chapter", "subchapter", "ch.", "article", "art."]

const label_characters = ascii_set_where(c => c is '0'..='9' | 'A'..='Z' | 'a'..='z' | '.' | '-')

// Whether what's read as a title after this text may be a part's number, as in "chapter 5 § 101".
fn may_number_a_part(before_title: Str) -> Bool {
  title_doubting_words.any(word => ends_with_word(before_title, word))
}

// Leaves out a part at the end, which is two words, as in "ch. 5", or one, as in "ch.5".
fn before_part(text: Str) -> Str? {
  if alphanumeric_end(text).is_empty() { return none }

  before_one = text.trim_end_chars(label_characters)
  before_two = before_one.trim_end().trim_end_chars(label_characters)
  for before in [before_one, before_two] {
    if after_part(text[before.size..]) is some("") { return before }
  }

  none
}

// Skips a part of a code, such as "chapter 5", "subpart A" or "title 12".
fn after_part(text: Str) -> Str? {
  word_end = text.bytes.skip(0, letters_and_digits)
  label = text[word_end..].trim_prefix(".").trim_start()
  is_part = (starts_with_number(label) or is_capitalized(label))
    and part_words.any(word => text[..word_end].equals_no_case_ascii(word))
  if not is_part { return none }

  label.trim_prefix(label[..label.bytes.skip(0, label_characters)].trim_suffix("."))
}
