// Recognizes another code's titles, so that none is read as a section, and picks the signs of its
// citations that the search has to skip.
part of references

// A title's number, and then another code's name.
type OtherTitle { start: Int, end: Int, name_end: Int }

// Whether a title and then another code's name stand straight before this place.
pub spec fn is_behind_other_code(
  paragraph: Str,
  at: Int,
  titles: Set<TitleNumber>,
  other_codes: [CodeName],
) -> Bool {
  opaque

  claim if result { not is_behind_own_title(paragraph, at, titles) }

  before = paragraph.slice(0, at) else return false
  named = before.trim_end().trim_end_chars(name_gaps)
  not ends_with_title_in(named, titles) and any name in other_codes {
    before_name(named, name) is some(rest) and number_ending(rest) is not none
  }
}

// A name needn't look like a code's, so "12 Laws of Guam 101" is a citation only once it's given.
fn is_other_codes_number_at(
  paragraph: Str,
  at: Int,
  titles: Set<TitleNumber>,
  other_codes: [CodeName],
) -> Bool {
  if other_codes.is_empty() { return false }  // For speed, since this is asked at every digit.

  is_number_start(paragraph, at)
    and other_title_ending(paragraph[..at].trim_end(), titles, other_codes) is some(name)
    and name.place is :after_title
}

// Reads "title 12 U.S.C." or "12 U.S.C." after an "of". A whole citation isn't a title, as in "the
// effect on § 101 of 42 U.S.C. § 1983".
fn PhraseReader.other_title_after_of(self, start: Int) -> OtherTitle? {
  if @other_codes.is_empty() { return none }  // For speed, since this is asked at every "of".
  if @opening_from(start) is not none { return none }

  text = @paragraph[start..]
  @other_title_at(@offset_of(after_word(text, "title") else text))
}

fn PhraseReader.other_title_at(self, start: Int) -> OtherTitle? {
  if not starts_with_number(@paragraph[start..]) { return none }

  if @opening_from(start) is some(next)
      and next.prefix is some(prefix)
      and next.other_name is some(:after_title) {
    return OtherTitle { start, end: prefix.end, name_end: next.start }
  }

  for end in @title_ends(start) {
    if @after_other_name(@paragraph[end..]) is some(rest) {
      return OtherTitle { start, end, name_end: @offset_of(rest) }
    }
  }

  none
}

// A name may be joined to a title's digits, unless the two make a title in the files.
fn PhraseReader.title_ends(self, start: Int) -> [Int; 2] {
  title = @number_at(start)
  digit_count = if @titles.has(title) { title.size } else { title.bytes.skip(0, digits) }
  [start + digit_count, start + title.size]
}

// Whether the number that starts here has another code's name after it, whatever follows that. It
// may be as ill-formed as 17-A.
fn PhraseReader.is_other_title(self, start: Int) -> Bool {
  if @other_codes.is_empty() { return false }  // For speed, since this is asked of a whole list.

  [digits_end, end] = @title_ends(start)
  rest = @paragraph[end..]
  after_letter = (after_dash(rest) else "").trim_start_chars(capitals)
  [@paragraph[digits_end..], rest, after_letter].any(text => @starts_with_other_name(text))
}

// A joining word isn't taken for a name, since the 12 in "§§ 5, 12 OR 101" may be a section.
fn PhraseReader.starts_with_other_name(self, text: Str) -> Bool {
  @other_codes.any(name => after_name(text, name) is some(rest) and not is_joined_on(rest))
    and not starts_with_joining_word(text.trim_start())
}

// Returns where to read on, if "et seq." is followed by more of another code's list, or by "of" and
// another code's title.
fn PhraseReader.other_code_after_open_end(self, phrase: Phrase, joint: Joint) -> Int? {
  end = @offset_of(try after_open_end(@paragraph[joint.end..]))
  goes_on = match try @next_after(joint_at(@paragraph, end), is_after_title: false) {
    :listed(_) => phrase.is_of_other_code()
    :of(_, source) => source is :other_title(_)
    :range_end(_, _) | :unclear => false
  }

  if goes_on { end } else { none }
}

// Skips the whole name of another code.
fn PhraseReader.after_other_name(self, text: Str) -> Str? {
  from text

  for name in @other_codes {
    if after_name(text, name) is some(rest) and not continues_name(name, rest) { return rest }
  }

  none
}

// Returns the signs that the search has to leave out of another code's citation. If that's checked
// by hand, a sign that has a title of this code straight before it stays in, unless a name that
// comes last covers it.
pub fn other_code_signs(paragraph: Str, phrase: Phrase, titles: Set<TitleNumber>) -> List<Int> {
  claim every mark in result { is_left_out(paragraph, phrase, mark, titles) }
  claim every mark in phrase.marks {
    if is_left_out(paragraph, phrase, mark, titles) { result.has(mark) }
  }

  if phrase.owner() is :other_code | :named_last { return phrase.marks }
  phrase.marks.filter(mark => not is_behind_own_title(paragraph, mark, titles))
}

pub spec fn is_left_out(
  paragraph: Str,
  phrase: Phrase,
  mark: Int,
  titles: Set<TitleNumber>,
) -> Bool {
  phrase.marks.has(mark)
    and (is_passed_over(phrase)
      or phrase.owner() is :named_last
      or if is_behind_own_title(paragraph, mark, titles) returns is_own { not is_own })
}

// The 12 in "40 C.F.R. part 12 § 101" is no title.
fn is_behind_own_title(paragraph: Str, at: Int, titles: Set<TitleNumber>) -> Bool {
  before = paragraph[..at].trim_end()
  ends_with_title_in(before, titles) and before_part(before) is none
}
