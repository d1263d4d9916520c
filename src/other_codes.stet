// Decides whether a citation is another code's, and whether part of it may be this code's too.
part of references

// A title's number, and then another code's name.
type OtherTitle { start: Int, end: Int, name_end: Int }

// Whether a title and then another code's name stand straight before this place.
pub spec fn is_behind_other_code(
  paragraph: Str,
  at: Int,
  titles: Set<TitleNumber>,
  other_codes: [CodeName],
) -> Bool {
  opaque

  claim if result { not is_behind_own_title(paragraph, at, titles) }

  before = paragraph.slice(0, at) else return false
  named = before.trim_end().trim_end_chars(separators)
  not ends_with_title_in(named, titles) and any name in other_codes {
    before_name(named, name) is some(rest) and number_ending(rest) is not none
  }
}

// A name needn't look like a code's, so "12 Laws of Guam 101" is a citation only once it's given.
fn is_other_codes_number_at(
  paragraph: Str,
  at: Int,
  titles: Set<TitleNumber>,
  other_codes: [CodeName],
) -> Bool {
  not other_codes.is_empty()
    and is_number_start(paragraph, at)
    and other_title_ending(paragraph[..at].trim_end(), titles, other_codes) is some(name)
    and name.place is :after_title
}

// Reads "title 12 U.S.C." or "12 U.S.C." after an "of". A whole citation isn't a title, as in "the
// effect on § 101 of 42 U.S.C. § 1983".
fn PhraseReader.other_title_after_of(self, start: Int) -> OtherTitle? {
  if @opening_from(start) is not none { return none }

  text = @paragraph[start..]
  @other_title_at(@offset_of(after_word(text, "title") else text))
}

fn PhraseReader.other_title_at(self, start: Int) -> OtherTitle? {
  if @other_codes.is_empty() or not starts_with_number(@paragraph[start..]) { return none }

  if @opening_from(start) is some(next)
      and next.prefix is some(prefix)
      and next.other_name is some(:after_title) {
    return OtherTitle { start, end: prefix.end, name_end: next.start }
  }

  for end in @title_ends(start) {
    if @after_other_name(@paragraph[end..]) is some(rest) {
      return OtherTitle { start, end, name_end: @offset_of(rest) }
    }
  }

  none
}

// A name may be joined to a title's digits, unless the two make a title in the files.
fn PhraseReader.title_ends(self, start: Int) -> [Int; 2] {
  title = @number_at(start)
  digit_count = if @titles.has(title) { title.size } else { title.bytes.skip(0, digits) }
  [start + digit_count, start + title.size]
}

// Whether the number that starts here has another code's name after it, whatever follows that. It
// may be as ill-formed as 17-A.
fn PhraseReader.is_other_title(self, start: Int) -> Bool {
  if @other_codes.is_empty() { return false }

  [digits_end, end] = @title_ends(start)
  rest = @paragraph[end..]
  after_letter = (after_dash(rest) else "").trim_start_chars(capitals)
  [@paragraph[digits_end..], rest, after_letter].any(text => @starts_with_other_name(text))
}

// A joining word isn't taken for a name, since the 12 in "§§ 5, 12 OR 101" may be a section.
fn PhraseReader.starts_with_other_name(self, text: Str) -> Bool {
  @other_codes.any(name => after_name(text, name) is some(rest) and not is_joined_on(rest))
    and not starts_with_joining_word(text.trim_start())
}

// Returns where to read on, if "et seq." is followed by more of another code's list, or by "of" and
// another code's title.
fn PhraseReader.other_code_after_open_end(self, phrase: Phrase, joint: Joint) -> Int? {
  end = @offset_of(try after_open_end(@paragraph[joint.end..]))
  goes_on = match try @next_after(joint_at(@paragraph, end), is_after_title: false) {
    :listed(_) => phrase.is_of_other_code()
    :of(start) => @other_title_after_of(start) is not none
    :range_end(_) | :unclear => false
  }

  if goes_on { end } else { none }
}

// Whether a name that isn't another code's stands before the sign, as in "12 V.S.A. §" or "R.C. §".
fn PhraseReader.gives_unknown_name(self, opening: Opening) -> Bool {
  before = @paragraph[..opening.start].trim_end()
  not opening.is_of_other_code() and match opening.prefix {
    some(prefix) => prefix.form is not :comma and prefix.end < before.size
    none => ends_with_initial(before)
  }
}

// Whether a joint's brackets say "of this" and hold no citation, as in "(and 101 of this title)".
fn PhraseReader.skips_of_this(self, start: Int, joint: Joint) -> Bool {
  not @other_codes.is_empty()
    and @paragraph[start..joint.end].lower_ascii().contains("of this")
    and not (@first_opening(start) is some(next) and next.mark < joint.end)
}

// Reads any name in the text after a citation's "of", other than one straight after a title.
fn PhraseReader.read_name(self, edit phrase: Phrase, text: Str) {
  if phrase.is_of_other_code() {
    if @may_name_this_code(text) { phrase.may_cite_this_code = true }
  } else if @names_other_code(text) {
    phrase.naming = :trailing
    phrase.is_of_another_title = true
  }
}

// Looks at how a citation ends, past any numbers that are left where reading stopped. It may be
// this code's after all, as in "42 U.S.C. § 5 and also 101 of this title", or another code's, as in
// "§ 101 et seq., I.R.C."
fn PhraseReader.read_ending(self, edit phrase: Phrase, end: Int, is_after_title: Bool) {
  if @other_codes.is_empty() { return }

  joint = @last_joint(end)
  after_of = after_word(after_comma(@paragraph[joint.tail..]), "of")
  if phrase.is_of_other_code() {
    if after_of is some(text) and @may_name_this_code(text) { phrase.may_cite_this_code = true }
    return
  }

  if is_after_title { return }

  has_name = match after_of {
    some(text) => @names_other_code(text)
    none => @ends_with_name_at(end) or @ends_with_name_at(joint.tail)
  }

  // The name may go with just the chapter in "§ 101 or chapter 5 of title 12 U.S.C."
  if has_name and before_part(@paragraph[..joint.tail]) is none { phrase.naming = :trailing }
}

// Returns the joint after the last number or open end that follows on from here.
fn PhraseReader.last_joint(self, start: Int) -> Joint {
  var end = start
  loop {
    joint = joint_at(@paragraph, end)
    rest = @paragraph[joint.end..]
    if after_open_end(rest) is some(later) {
      end = @offset_of(later)
    } else if starts_with_number(rest) and @is_stray_number(joint.end, joint.end) {
      end = number_end(@paragraph, joint.end)
    } else {
      end = number_end(@paragraph, @stray_number_after(joint) else return joint)
    }
  }
}

// Whether a citation ends here with another code's name, as in "section 101, I.R.C." After a comma
// or a bracket, the name may start the next citation instead, as in "section 101, I.R.C. § 5".
fn PhraseReader.ends_with_name_at(self, at: Int) -> Bool {
  text = @paragraph[at..].trim_start()
  name = text.trim_start_chars(separators)
  rest = (@after_other_name(name) else return false).trim_start()
  starts_next = @opening_from(@offset_of(rest)) is not none or after_part(rest) is not none
  not (starts_next and name.size < text.size)
}

// Whether the text after an "of" gives another code's name, and isn't a whole citation.
fn PhraseReader.names_other_code(self, text: Str) -> Bool {
  claim if @other_codes.is_empty() { not result }

  not @other_codes.is_empty()
    and @opening_from(@offset_of(text)) is none
    and @after_other_name(name_after_of(text)) is not none
}

// Whether the text after an "of" says "this", or gives a name that isn't another code's or an
// act's.
fn PhraseReader.may_name_this_code(self, text: Str) -> Bool {
  name = name_after_of(text)
  after_word(name, "this") is not none
    or (is_capitalized(name)
      and after_word(name, "See") is none
      and not starts_with_joining_word(name)
      and not starts_with_act(name)
      and @after_other_name(name) is none)
}

// Skips the whole name of another code.
fn PhraseReader.after_other_name(self, text: Str) -> Str? {
  from text

  for name in @other_codes {
    if after_name(text, name) is some(rest) and not continues_name(name, rest) { return rest }
  }

  none
}

// Whether another code's citation is all that code's, and so needs no checking by hand.
pub fn is_passed_over(phrase: Phrase) -> Bool {
  not phrase.may_cite_this_code and match phrase.naming {
    :unnamed | :earlier | :trailing => false
    :only_sign => true
    :shared => phrase.titles.all(title => title == phrase.titles[0])
  }
}

// Returns the signs that the search has to leave out of another code's citation. If that's checked
// by hand, a sign that has a title of this code straight before it stays in, unless a name that
// comes last covers it.
pub fn other_code_signs(paragraph: Str, phrase: Phrase, titles: Set<TitleNumber>) -> List<Int> {
  claim every mark in result { is_left_out(paragraph, phrase, mark, titles) }
  claim every mark in phrase.marks {
    if is_left_out(paragraph, phrase, mark, titles) { result.has(mark) }
  }

  if is_passed_over(phrase) or phrase.naming is :trailing { return phrase.marks }
  phrase.marks.filter(mark => not is_behind_own_title(paragraph, mark, titles))
}

pub spec fn is_left_out(
  paragraph: Str,
  phrase: Phrase,
  mark: Int,
  titles: Set<TitleNumber>,
) -> Bool {
  phrase.marks.has(mark)
    and (is_passed_over(phrase)
      or phrase.naming is :trailing
      or if is_behind_own_title(paragraph, mark, titles) returns is_own { not is_own })
}

// The 12 in "40 C.F.R. part 12 § 101" is no title.
fn is_behind_own_title(paragraph: Str, at: Int, titles: Set<TitleNumber>) -> Bool {
  before = paragraph[..at].trim_end()
  ends_with_title_in(before, titles) and before_part(before) is none
}

// Only the leading digits count, since another code has its own order for the rest.
fn runs_backward(first: Str, last: Str) -> Bool {
  (from, to) = (first[..first.bytes.skip(0, digits)], last[..last.bytes.skip(0, digits)])
  (from.size, from) > (to.size, to)
}
