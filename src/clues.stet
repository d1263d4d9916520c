// Notes the clues to whose citation a phrase is, as it's read. owners.stet weighs them.
part of references

// With no other code named, no clue could change an answer. Not looking for any is for speed, and
// for the proof that no citation is then another code's.
fn PhraseReader.needs_clues(self) -> Bool { not @other_codes.is_empty() }

// Notes what stands before a phrase's first sign, or after its "title 12".
fn PhraseReader.note_opening(self, edit clues: Clues, roles: Roles, opening: Opening) {
  match opening.other_name {
    some(:after_title) => clues.add(:name_before_sign)
    some(:apart) => clues.add(:name_apart)
    none => {}
  }

  if not @needs_clues() { return }

  if opening.sign is :title {
    if @other_title_at(opening.number) is not none { clues.add(:name_after_title) }
    return
  }

  if @gives_unknown_name(opening) { clues.add(:unknown_name) }
  if opening.title(roles) is some(title) and roles.get(title.end) is some(:section | :listed) {
    clues.add(:section_as_title)
  }
}

// Notes what's in the joint that starts here, and in what comes next, before that's read.
fn PhraseReader.note_step(self, edit phrase: Phrase, start: Int, joint: Joint, next: Next?) {
  claim phrase.marks == old phrase.marks and phrase.items == old phrase.items
  claim @grows(old phrase, phrase)

  if not @needs_clues() { return }

  if @skips_of_this(start, joint) { phrase.clues.add(:of_this) }
  match next {
    some(:range_end(_, some(second))) => @note_second_sign(edit phrase, joint, second)
    some(:of(after_of, source)) => @note_source(edit phrase, after_of, source)
    some(:range_end(_, none) | :listed(_) | :unclear) | none => {}
  }
}

fn PhraseReader.note_second_sign(self, edit phrase: Phrase, joint: Joint, second: Opening) {
  phrase.clues.add(if joint.is_through { :sign_after_through } else { :sign_after_to })
  if phrase.items.last() is some(item) and runs_backward(item.first, @number_at(second.number)) {
    phrase.clues.add(:backward_signs)
  }

  if second.prefix?.start == joint.end and @gives_unknown_name(second) {
    phrase.clues.add(:unknown_name)
  }
}

fn PhraseReader.note_source(self, edit phrase: Phrase, start: Int, source: Source) {
  clue = @source_clue(phrase.clues, start, source) else return
  phrase.clues.add(clue)

  // An earlier citation with no title may be "of the I.R.C." too, as it may be "of title 12".
  if clue is :name_last { phrase.is_of_another_title = true }
}

fn PhraseReader.source_clue(self, earlier: Clues, start: Int, source: Source) -> Clue? {
  match source {
    :other_title(title) => match @opening_from(title.start) {
      some(next) if next.is_of_other_code() => :name_of_next_sign
      else => :name_after_title
    }
    :this(_) => :of_this
    // If another "of" follows, any name comes after that one.
    :title(number) if @is_before_of(number_end(@paragraph, number)) => none
    :title(_) | :other_words => @clue_after_of(earlier, @paragraph[start..])
  }
}

fn PhraseReader.is_before_of(self, at: Int) -> Bool {
  after_word(@paragraph[at..].trim_start(), "of") is not none
}

// Notes how a citation ends, past any numbers that are left where reading stopped. It may be this
// code's after all, as in "42 U.S.C. § 5 and also 101 of this title", or another code's, as in
// "§ 101 et seq., I.R.C."
fn PhraseReader.note_ending(self, edit clues: Clues, end: Int, is_after_title: Bool) {
  if @needs_clues() and @ending_clue(clues, end, is_after_title) is some(clue) { clues.add(clue) }
}

fn PhraseReader.ending_clue(self, earlier: Clues, end: Int, is_after_title: Bool) -> Clue? {
  is_named = earlier.gives_name()
  if is_after_title and not is_named { return none }

  joint = @last_joint(end)
  clue = match after_word(after_comma(@paragraph[joint.tail..]), "of") {
    some(text) => try @clue_after_of(earlier, text)
    none if not is_named and (@ends_with_name_at(end) or @ends_with_name_at(joint.tail)) =>
      :name_last
    none => return none
  }

  // The name may go with just the chapter in "§ 101 or chapter 5 of title 12 U.S.C."
  if clue is :name_last and before_part(@paragraph[..joint.tail]) is not none { none } else { clue }
}

// Until a citation has another code's name, the text after its "of" may give one. From then on,
// that text may point back to this code.
fn PhraseReader.clue_after_of(self, earlier: Clues, text: Str) -> Clue? {
  if not earlier.gives_name() {
    return if @names_other_code(text) { :name_last } else { none }
  }

  name = name_after_of(text)
  if after_word(name, "this") is not none { return :of_this }
  if @starts_with_unknown_name(name) { :unknown_name } else { none }
}

// Whether the text after an "of" gives another code's name, and isn't a whole citation.
fn PhraseReader.names_other_code(self, text: Str) -> Bool {
  @opening_from(@offset_of(text)) is none and @after_other_name(name_after_of(text)) is not none
}

// An act's name doesn't count, since an act isn't this code.
fn PhraseReader.starts_with_unknown_name(self, text: Str) -> Bool {
  is_capitalized(text)
    and after_word(text, "See") is none
    and not starts_with_joining_word(text)
    and not starts_with_act(text)
    and @after_other_name(text) is none
}

// Whether a name that isn't another code's stands before the sign, as in "12 V.S.A. §" or "R.C. §".
fn PhraseReader.gives_unknown_name(self, opening: Opening) -> Bool {
  before = @paragraph[..opening.start].trim_end()
  not opening.is_of_other_code() and match opening.prefix {
    some(prefix) => prefix.form is not :comma and prefix.end < before.size
    none => ends_with_initial(before)
  }
}

// Whether a joint's brackets say "of this" and hold no citation, as in "(and 101 of this title)".
fn PhraseReader.skips_of_this(self, start: Int, joint: Joint) -> Bool {
  text = @paragraph[start..joint.end]
  text.has('(')
    and text.lower_ascii().contains("of this")
    and not (@first_opening(start) is some(next) and next.mark < joint.end)
}

// Returns the joint after the last number or open end that follows on from here.
fn PhraseReader.last_joint(self, start: Int) -> Joint {
  var end = start
  loop {
    joint = joint_at(@paragraph, end)
    rest = @paragraph[joint.end..]
    if after_open_end(rest) is some(later) {
      end = @offset_of(later)
    } else if starts_with_number(rest) and @is_stray_number(joint.end, joint.end) {
      end = number_end(@paragraph, joint.end)
    } else {
      end = number_end(@paragraph, @stray_number_after(joint) else return joint)
    }
  }
}

// Whether a citation ends here with another code's name, as in "section 101, I.R.C." After a comma
// or a bracket, the name may start the next citation instead, as in "section 101, I.R.C. § 5".
fn PhraseReader.ends_with_name_at(self, at: Int) -> Bool {
  text = @paragraph[at..].trim_start()
  name = text.trim_start_chars(name_gaps)
  rest = (@after_other_name(name) else return false).trim_start()
  starts_next = @opening_from(@offset_of(rest)) is not none or after_part(rest) is not none
  not (starts_next and name.size < text.size)
}

// Only the leading digits count, since another code has its own order for the rest.
fn runs_backward(first: Str, last: Str) -> Bool {
  (from, to) = (first[..first.bytes.skip(0, digits)], last[..last.bytes.skip(0, digits)])
  (from.size, from) > (to.size, to)
}
