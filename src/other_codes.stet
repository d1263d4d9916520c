// Recognizes the name of another body of law, such as "U.S.C.", next to its title's number.
part of references

const digits = ascii_set("0123456789")
const separators = ascii_set(",( ")

// The words for a code's parts, which may have a period.
const part_words: List<Text> = [
  "part", "subpart", "pt", "subpt", "chapter", "subchapter", "ch", "subch", "article", "art",
  "title", "subtitle", "tit", "division", "div",
]

pub type CodeName = Text
  where is_code_name(it),
    "has to start with a capital from A to Z, and have only ASCII letters, periods and spaces"

// A title's number, and then another code's name.
type OtherTitle { start: Int, end: Int, name_end: Int }

fn is_code_name(text: Str) -> Bool {
  is_capitalized(text) and text.bytes.all(byte => byte.is_letter() or byte is '.' | ' ')
}

// Whether a title and then another code's name stand straight before this place.
pub spec fn is_behind_other_code(
  paragraph: Str,
  at: Int,
  titles: Set<TitleNumber>,
  other_codes: [CodeName],
) -> Bool {
  opaque

  claim if result { not is_behind_own_title(paragraph, at, titles) }

  before = paragraph.slice(0, at) else return false
  named = before.trim_end().trim_end_chars(separators)
  not ends_with_title_in(named, titles) and any name in other_codes {
    before_name(named, name) is some(rest) and number_ending(rest) is not none
  }
}

// A name needn't look like a code's, so "12 Laws of Guam 101" is a citation only once it's given.
fn is_other_codes_number_at(
  paragraph: Str,
  at: Int,
  titles: Set<TitleNumber>,
  other_codes: [CodeName],
) -> Bool {
  not other_codes.is_empty()
    and is_number_start(paragraph, at)
    and other_title_ending(paragraph[..at].trim_end(), titles, other_codes) is some(prefix)
    and prefix.form is :other_code
}

// "Title" isn't a word for a sign, and "sub-section" is one.
fn other_title_before_word(
  text: Str,
  sign: Sign,
  titles: Set<TitleNumber>,
  other_codes: [CodeName],
) -> Prefix? {
  if other_codes.is_empty() or sign is :title { return none }

  word_start = if ends_with_word(text, "sub-") { text.size - "sub-".size } else { text.size }
  other_title_ending(text[..word_start].trim_end(), titles, other_codes)
}

// Returns the title if the text ends with one and then the whole name of another code. In "2A", a
// name of "A" doesn't count if the files have that title.
fn other_title_ending(text: Str, titles: Set<TitleNumber>, other_codes: [CodeName]) -> Prefix? {
  for name in other_codes {
    named = text.trim_end_chars(separators)
    if before_name(named, name) is some(rest)
        and prefix_of(rest, if named.size < text.size { :set_off } else { :other_code })
          is some(prefix)
        and not ends_with_title_in(named, titles) {
      return prefix
    }
  }

  none
}

// Reads "title 12 U.S.C." or "12 U.S.C." after an "of". A whole citation isn't a title, as in "the
// effect on § 101 of 42 U.S.C. § 1983".
fn PhraseReader.other_title_after_of(self, start: Int) -> OtherTitle? {
  if @opening_from(start) is not none { return none }

  text = @paragraph[start..]
  @other_title_at(@offset_of(after_word(text, "title") else text))
}

fn PhraseReader.other_title_at(self, start: Int) -> OtherTitle? {
  if @other_codes.is_empty() or not starts_with_number(@paragraph[start..]) { return none }

  if @opening_from(start) is some(next)
      and next.prefix is some(prefix)
      and prefix.form is :other_code {
    return OtherTitle { start, end: prefix.end, name_end: next.start }
  }

  // The name may be joined to the digits, unless the two make a title in the files.
  title = @number_at(start)
  digit_count = if @titles.has(title) { title.size } else { title.bytes.skip(0, digits) }
  for end in [start + digit_count, start + title.size] {
    if @after_other_name(@paragraph[end..]) is some(rest) {
      return OtherTitle { start, end, name_end: @offset_of(rest) }
    }
  }

  none
}

// Returns where to read on, if "et seq." is followed by more of another code's list, or by "of" and
// another code's title.
fn PhraseReader.other_code_after_open_end(self, phrase: Phrase, joint: Joint) -> Int? {
  end = @offset_of(try after_open_end(@paragraph[joint.end..]))
  goes_on = match try @next_after(joint_at(@paragraph, end), is_after_title: false) {
    :listed(_) => phrase.is_of_other_code()
    :of(start) => @other_title_after_of(start) is not none
    :range_end(_) | :unclear => false
  }

  if goes_on { end } else { none }
}

// Whether a name that isn't another code's stands before the sign, as in "12 V.S.A. §" or "R.C. §".
fn PhraseReader.gives_unknown_name(self, opening: Opening) -> Bool {
  before = @paragraph[..opening.start].trim_end()
  not opening.is_of_other_code() and match opening.prefix {
    some(prefix) => prefix.form is not :comma and prefix.end < before.size
    none => before.bytes.last_items(2) is ['A'..='Z', '.']
  }
}

// Whether the numbers that are left where reading stopped may be this code's, as they are in
// "42 U.S.C. § 5 or, if applicable, 101 of this title".
fn PhraseReader.goes_on_to_this_code(self, start: Int) -> Bool {
  var end = start
  loop {
    joint = joint_at(@paragraph, end)
    rest = @paragraph[joint.end..]
    if not joint.ends_with_joiner and after_word(rest, "of") is some(text) {
      return @may_name_this_code(text)
    }

    if after_open_end(rest) is some(later) {
      end = @offset_of(later)
    } else if starts_with_number(rest) and @opening_from(joint.end) is none {
      end = number_end(@paragraph, joint.end)
    } else {
      end = number_end(@paragraph, @stray_number_after(joint) else return false)
    }
  }
}

// Whether the text after an "of" says "this", or gives a name that isn't another code's or an
// act's.
fn PhraseReader.may_name_this_code(self, text: Str) -> Bool {
  name = name_after_of(text)
  after_word(name, "this") is not none
    or (is_capitalized(name)
      and after_word(name, "See") is none
      and not starts_with_joining_word(name)
      and not starts_with_act(name)
      and @after_other_name(name) is none)
}

// Skips to where a name would be in the text after an "of", as in "chapter 5 of title 12, U.S.C."
fn name_after_of(text: Str) -> Str {
  var rest = text
  while after_part(rest) is some(later) and after_word(later.trim_start(), "of") is some(whole) {
    rest = whole
  }

  if starts_with_number(rest) { return after_comma(rest[number_end(rest, 0)..]) }
  after_word(rest, "the") else after_comma(after_part(rest) else rest)
}

// Skips a part of a code, such as "chapter 5", "subpart A" or "title 12".
fn after_part(text: Str) -> Str? {
  word_end = text.bytes.skip(0, letters_and_digits)
  label = text[word_end..].trim_prefix(".").trim_start()
  if is_part(text[..word_end], label) { label[number_end(label, 0)..] } else { none }
}

fn is_part(word: Str, label: Str) -> Bool {
  (starts_with_number(label) or is_capitalized(label))
    and part_words.any(part => word.equals_no_case_ascii(part))
}

fn starts_with_act(text: Str) -> Bool {
  for word in text.words() {
    if after_word(word, "Act") is not none { return true }
    if not is_capitalized(word) or word.bytes.last() is some('.' | ',' | ';') { break }
  }

  false
}

// Skips the whole name of another code.
fn PhraseReader.after_other_name(self, text: Str) -> Str? {
  from text

  for name in @other_codes {
    if after_name(text, name) is some(rest) and not continues_name(name, rest) { return rest }
  }

  none
}

// Whether another code's citation is all that code's, and so needs no checking by hand.
pub fn is_passed_over(phrase: Phrase) -> Bool {
  not phrase.may_cite_this_code and match phrase.naming {
    :unnamed | :earlier => false
    :only_sign => true
    :shared => phrase.titles.all(title => title == phrase.titles[0])
  }
}

// Returns the signs that the search has to leave out of another code's citation. If that's checked
// by hand, a sign that has a title of this code straight before it stays in.
pub fn other_code_signs(paragraph: Str, phrase: Phrase, titles: Set<TitleNumber>) -> List<Int> {
  claim every mark in result { is_left_out(paragraph, phrase, mark, titles) }
  claim every mark in phrase.marks {
    if is_left_out(paragraph, phrase, mark, titles) { result.has(mark) }
  }

  if is_passed_over(phrase) { return phrase.marks }
  phrase.marks.filter(mark => not is_behind_own_title(paragraph, mark, titles))
}

pub spec fn is_left_out(
  paragraph: Str,
  phrase: Phrase,
  mark: Int,
  titles: Set<TitleNumber>,
) -> Bool {
  phrase.marks.has(mark)
    and (is_passed_over(phrase) or not is_behind_own_title(paragraph, mark, titles))
}

fn is_behind_own_title(paragraph: Str, at: Int, titles: Set<TitleNumber>) -> Bool {
  ends_with_title_in(paragraph[..at].trim_end(), titles)
}

// Only the leading digits count, since another code has its own order for the rest.
fn runs_backward(first: Str, last: Str) -> Bool {
  (from, to) = (first[..first.bytes.skip(0, digits)], last[..last.bytes.skip(0, digits)])
  (from.size, from) > (to.size, to)
}

fn ends_with_title_in(text: Str, titles: Set<TitleNumber>) -> Bool {
  number_ending(text) is some(number) and titles.has(number)
}

// Spaces don't count, in the name or in the text.
fn before_name(text: Str, name: Str) -> Str? {
  from text

  var rest = text
  for letter in reverse name.bytes {
    if letter == ' ' { continue }
    if rest.bytes.last() != letter { return none }
    rest = rest[..rest.size - 1].trim_end()
  }

  rest
}

fn after_name(text: Str, name: Str) -> Str? {
  from text

  var rest = text
  for letter in name.bytes {
    if letter == ' ' { continue }
    rest = rest.trim_start()
    if rest.get(0) != letter { return none }
    rest = rest[1..]
  }

  rest
}

// Whether the text after a name makes it a longer one, as "A." and " App." do after "U.S.C." A
// capitalized word with no period may start the next sentence, and "See" is never part of a name.
fn continues_name(name: Str, rest: Str) -> Bool {
  word = rest.trim_start().cut(' ').0
  (rest.trim_prefix(".").get(0) is some(next) and letters_and_digits.has(next))
    or (is_capitalized(word)
      and word != "See"
      and (word.has('.') or not name.trim_end().ends_with(".")))
}
