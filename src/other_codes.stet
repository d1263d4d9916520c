// Recognizes the name of another body of law, such as "U.S.C.", next to its title's number.
part of references

const digits = ascii_set("0123456789")
const separators = ascii_set(",( ")

pub type CodeName = Text
  where is_code_name(it),
    "has to start with a capital from A to Z, and have only ASCII letters, periods and spaces"

fn is_code_name(text: Str) -> Bool {
  is_capitalized(text) and text.bytes.all(byte => byte.is_letter() or byte is '.' | ' ')
}

// A name needn't look like a code's, so "12 Laws of Guam 101" is a citation only once it's given.
fn is_other_codes_number_at(
  paragraph: Str,
  at: Int,
  titles: Set<TitleNumber>,
  other_codes: [CodeName],
) -> Bool {
  is_number_start(paragraph, at)
    and other_title_ending(paragraph[..at].trim_end(), titles, other_codes) is some(prefix)
    and prefix.form is :other_code
}

// "Title" isn't a word for a sign, and "sub-section" is one.
fn other_title_before_word(
  text: Str,
  sign: Sign,
  titles: Set<TitleNumber>,
  other_codes: [CodeName],
) -> Prefix? {
  if sign is :title { return none }

  word_start = if ends_with_word(text, "sub-") { text.size - "sub-".size } else { text.size }
  other_title_ending(text[..word_start].trim_end(), titles, other_codes)
}

// Returns the title if the text ends with one and then the whole name of another code. In "2A", a
// name of "A" doesn't count if the files have that title.
fn other_title_ending(text: Str, titles: Set<TitleNumber>, other_codes: [CodeName]) -> Prefix? {
  for name in other_codes {
    named = text.trim_end_chars(separators)
    if before_name(named, name) is some(rest)
        and prefix_of(rest, if named.size < text.size { :set_off } else { :other_code })
          is some(prefix)
        and not ends_with_title_in(named, titles) {
      return prefix
    }
  }

  none
}

// Whether another code's citation is all that code's, and so needs no checking by hand.
pub fn is_passed_over(phrase: Phrase) -> Bool {
  not phrase.may_cite_this_code and match phrase.naming {
    :unnamed => false
    :only_sign => true
    :shared => phrase.titles.all(title => title == phrase.titles[0])
  }
}

// Returns the signs that the search has to leave out of another code's citation. If that's checked
// by hand, a sign that has a title of this code straight before it stays in.
pub fn other_code_signs(paragraph: Str, phrase: Phrase, titles: Set<TitleNumber>) -> List<Int> {
  if is_passed_over(phrase) { return phrase.marks }
  phrase.marks.filter(mark => not ends_with_title_in(paragraph[..mark].trim_end(), titles))
}

// Only the leading digits count, since another code has its own order for the rest.
fn runs_backward(first: Str, last: Str) -> Bool {
  (from, to) = (first[..first.bytes.skip(0, digits)], last[..last.bytes.skip(0, digits)])
  (from.size, from) > (to.size, to)
}

fn ends_with_title_in(text: Str, titles: Set<TitleNumber>) -> Bool {
  number_ending(text) is some(number) and titles.has(number)
}

// Spaces don't count, in the name or in the text.
fn before_name(text: Str, name: Str) -> Str? {
  from text

  var rest = text
  for letter in reverse name.bytes {
    if letter == ' ' { continue }
    if rest.bytes.last() != letter { return none }
    rest = rest[..rest.size - 1].trim_end()
  }

  rest
}
