// Reads each citation in a paragraph as it's worded, without looking up what it names.
part of references

pub data Phrase {
  marks: List<Int>,        // the signs, and the numbers with no sign, that it accounts for
  titles: List<Str> = [],  // each that it gives, or may be meant to
  items: List<Item> = [],
  is_plural: Bool = false,
  is_of_another_title: Bool = false,  // whether it says "of title", and not of its section's own
  is_doubtful: Bool = false,
  clues: Clues = Clues(),  // to whose citation it is
  second_ends: ProofOnly<List<SecondEnd>> = proof_only([]),
}

// Where a range's second end stands, with any title and sign that it repeats.
pub data SecondEnd { start: Int, end: Int }

pub fn Phrase.owner(self) -> Owner { @clues.owner(@titles) }
pub fn Phrase.is_of_other_code(self) -> Bool { @clues.gives_name() }
pub fn is_passed_over(phrase: Phrase) -> Bool { phrase.owner() is :other_code }

// A section's number, or those at the ends of a range.
pub data Item { first: Str, last: Str? = none }

type PhraseReader {
  paragraph: Str,
  own_title: Str,
  titles: read Set<TitleNumber>,
  other_codes: [CodeName],
  openings: List<Opening>,
}

// The role of each number that's been read, by where it ends.
type Roles = Map<Int, Role>

// A number that's only listed may be the next citation's title after all, as the 12 may be in
// "§ 5 and 12, § 101".
type Role = section | listed | title

// How a citation goes on after a number or a title.
type Next =
  | of(start: Int, source: Source)
  | listed(start: Int)
  // It has an opening if it repeats the sign or the title.
  | range_end(start: Int, opening: Opening?)
  | unclear

// What comes after a citation's "of".
type Source =
  | other_title(OtherTitle)  // "title 12 U.S.C." or "12 U.S.C.", if that's named as another code
  | this(end: Int)           // "this chapter"
  | title(number: Int)       // "title 12", by where its number starts
  | other_words              // "the Banking Act"

// The paragraph has to be evenly spaced, as a section's are.
pub fn phrases_in(
  paragraph: Str,
  own_title: Str,
  titles: Set<TitleNumber>,
  other_codes: [CodeName] = [],
) -> List<Phrase> {
  from paragraph, own_title, titles, other_codes

  // No place in the paragraph is missed.
  claim every at in 0..paragraph.size {
    if is_mark(paragraph, at) {
      any phrase in result { phrase.marks.has(at) }
    }
  }

  // A list or a range is looked for at every sign.
  claim if PhraseReader.new(paragraph, own_title, titles, other_codes) returns whole {
    every phrase in result {
      every mark in phrase.marks { whole.reads_on_at(phrase, mark) }
    }
  }

  // A title behind a name or a comma is doubtful, at every sign.
  claim if PhraseReader.new(paragraph, own_title, titles, other_codes) returns whole {
    every at, phrase in result {
      every mark in phrase.marks { whole.doubts_title_at(result[..at], phrase, mark) }
    }
  }

  // Each citation that opens with another code's name is read as that code's.
  claim every at in 0..paragraph.size {
    if (is_mark(paragraph, at) or is_other_codes_number_at(paragraph, at, titles, other_codes))
        and opening_at(paragraph, at, titles, other_codes).is_of_other_code() {
      any phrase in result { phrase.marks.has(at) and phrase.is_of_other_code() }
    }
  }

  claim every sign in 0..paragraph.size {
    if appears_at(paragraph, "§", sign)
        and is_behind_other_code(paragraph, sign, titles, other_codes) {
      any phrase in result { phrase.marks.has(sign) and phrase.is_of_other_code() }
    }
  }

  claim if other_codes.is_empty() {
    every phrase in result { not phrase.is_of_other_code() }
  }

  reader = PhraseReader.new(paragraph, own_title, titles, other_codes)
  openings = reader.openings
  var phrases = List<Phrase>(), taken = Set<Int>(), roles: Roles = Map()
  for done, opening in openings {
    invariant every earlier in openings[..done] { taken.has(earlier.mark) }
    invariant every earlier in openings[..done] {
      if earlier.is_of_other_code() {
        any phrase in phrases { phrase.marks.has(earlier.mark) and phrase.is_of_other_code() }
      }
    }

    invariant if other_codes.is_empty() {
      every phrase in phrases { not phrase.is_of_other_code() }
    }

    invariant every phrase in phrases {
      every mark in phrase.marks { reader.reads_on_at(phrase, mark) }
    }

    invariant every at, phrase in phrases {
      every mark in phrase.marks { reader.doubts_title_at(phrases[..at], phrase, mark) }
    }

    invariant every end: Int {
      if is_section(roles, end) { reader.is_section_end(phrases, end) }
    }

    invariant every mark in taken {
      any phrase in phrases { phrase.marks.has(mark) }
    }

    if taken.has(opening.mark) and not opening.is_of_other_code() { continue }

    phrase = reader.read(edit roles, opening)
    taken.extend(phrase.marks)
    phrases.push(phrase)
  }

  phrases
}

fn PhraseReader.new(
  paragraph: Str,
  own_title: Str,
  titles: Set<TitleNumber>,
  other_codes: [CodeName],
) -> PhraseReader {
  openings = marks_in(paragraph, titles, other_codes)
    .map(mark => opening_at(paragraph, mark, titles, other_codes))
  PhraseReader { paragraph, own_title, titles, other_codes, openings }
}

// A phrase has the title that stands before it, and is in doubt if the way that it opens is.
spec fn heeds(phrase: Phrase, paragraph: Str, opening: Opening) -> Bool {
  before = paragraph[..opening.start].trim_end()
  if opening.sign is :loose | :title or follows_between(before) { return phrase.is_doubtful }

  if opening.prefix is some(prefix) and prefix.form is :plain {
    phrase.titles.has(paragraph[prefix.start..prefix.end])
      and if opening.start < opening.mark or has_doubtful_title(before) { phrase.is_doubtful }
  }
}

fn PhraseReader.read(self, edit roles: Roles, opening: Opening) -> Phrase {
  proved require @openings.has(opening)
  claim every mark in result.marks { @reads_on_at(result, mark) }
  claim every mark in result.marks {
    is_mark_of(opening, mark) or @doubts_later_title(result, mark)
  }

  claim doubts_title(result, opening)
    or (opening.prefix is some(prefix) and is_section(old roles, prefix.end))
  claim every end: Int {
    if is_section(roles, end) {
      is_section(old roles, end) or @is_own_number_end(opening, end) or ends_range(result, end)
    }
  }

  claim result.marks.has(opening.mark) and heeds(result, @paragraph, opening)
  claim if opening.is_of_other_code() { result.is_of_other_code() }
  claim if @other_codes.is_empty() and not opening.is_of_other_code() {
    not result.is_of_other_code()
  }

  var phrase = Phrase { marks: marks_of(opening), is_plural: opening.sign is :plural }
  @note_opening(edit phrase.clues, roles, opening)

  before = @paragraph[..opening.start].trim_end()
  if opening.sign is :title {
    title = @number_at(opening.number)
    phrase.titles.push(title)
    phrase.is_of_another_title =
      (title != @own_title or phrase.is_of_other_code()) and ends_with_word(before, "of")
    phrase.is_doubtful = true
    return phrase
  }

  if opening.sign is :loose or follows_between(before) { phrase.is_doubtful = true }
  @read_prefix(edit phrase, roles, opening)
  first_end = @read_item(edit phrase, edit roles, opening.number, :section)
  @read_rest(edit phrase, edit roles, first_end, proof_only(opening))
  phrase
}

fn marks_of(opening: Opening) -> List<Int> {
  has_two_signs = opening.sign is :plural and opening.mark < opening.number
  if has_two_signs { [opening.mark, opening.mark + "§ ".size] } else { [opening.mark] }
}

// Reads all that comes after the first number, which ends here.
fn PhraseReader.read_rest(
  self,
  edit phrase: Phrase,
  edit roles: Roles,
  first_end: Int,
  first: ProofOnly<Opening>,
) {
  from self

  proved require @is_read_to(phrase, first, first_end)
  proved require every mark in phrase.marks { is_mark_of(first, mark) }
  claim every mark in phrase.marks { @reads_on_at(phrase, mark) }
  claim every mark in phrase.marks { is_mark_of(first, mark) or @doubts_later_title(phrase, mark) }
  claim adds_only_range_ends(old roles, roles, phrase)
  claim every mark in old phrase.marks { phrase.marks.has(mark) }
  claim every title in old phrase.titles { phrase.titles.has(title) }
  claim if old phrase.is_doubtful { phrase.is_doubtful }
  claim if old phrase.is_of_other_code() { phrase.is_of_other_code() }
  claim if @other_codes.is_empty() { phrase.is_of_other_code() == old phrase.is_of_other_code() }

  has_prefix = not phrase.titles.is_empty()
  var end = first_end, is_after_title = false
  spec var unread: Opening? = some(first)  // a sign whose number is the last that was read
  loop {
    invariant if unread is some(sign) { @is_read_to(phrase, sign, end) and not is_after_title }
    invariant every mark in phrase.marks {
      @reads_on_at(phrase, mark) or (unread is some(sign) and is_mark_of(sign, mark))
    }

    invariant if @other_codes.is_empty() {
      phrase.is_of_other_code() == old phrase.is_of_other_code()
    }

    invariant every mark in phrase.marks {
      is_mark_of(first, mark) or @doubts_later_title(phrase, mark)
    }

    invariant adds_only_range_ends(old roles, roles, phrase)

    spec before = phrase
    joint = joint_at(@paragraph, end)
    step = @next_after(joint, is_after_title)
    @note_step(edit phrase, end, joint, step)

    // The 101 in "100 AND 101" only looks like a citation of its own, with a code's initials.
    if joint.ends_with_joiner and starts_with_number(@paragraph[joint.end..]) {
      prove @is_joined_from(end, joint.end)
      prove @is_inner_number(joint.end)
      phrase.marks.push(joint.end)
    }

    next = step else {
      prove if unread is some(sign) { @has_next(phrase.items, sign) }
      break
    }

    if joint.has_nested_brackets or (joint.kind is :broken_range and next is :range_end(_, _)) {
      phrase.is_doubtful = true
    }

    if is_after_title and next is not :range_end(_, _) { phrase.is_doubtful = true }

    match next {
      :of(start, source) => {
        end = @read_source(edit phrase, edit roles, start, source)
        prove every mark in phrase.marks { before.marks.has(mark) or @is_inner_number(mark) }
      }
      :listed(start) => end = @read_item(edit phrase, edit roles, start, :listed)
      :range_end(start, _) => end = @read_range_end(edit phrase, edit roles, start)
      :unclear => {
        phrase.is_doubtful = true
        end = @other_code_after_open_end(phrase, joint) else break
      }
    }

    proof still_reads_on(self, before, phrase)
    prove if unread is some(sign) { phrase.is_doubtful or @has_next(phrase.items, sign) }
    is_after_title = next is :of(_, _)
    spec unread = if next is :range_end(start, _) { @opening_from(start) } else { none }
  }

  @note_ending(edit phrase.clues, end, is_after_title)

  // A title in the middle doesn't cover both ends, so it has to agree with the section's own.
  if not has_prefix and not is_after_title and not phrase.titles.is_empty() {
    phrase.titles.push(@own_title)
  }
}

// In a list, a citation that has its own sign or title is a phrase of its own.
fn PhraseReader.next_after(self, joint: Joint, is_after_title: Bool) -> Next? {
  claim if result is some(:of(start, source)) { @has_inner_number(start, source) }

  rest = @paragraph[joint.end..]
  if not joint.ends_with_joiner and after_word(rest, "of") is some(named) {
    start = @offset_of(named)
    return :of(start, @source_at(start))
  }

  opening = @opening_from(joint.end)
  has_opening = opening is not none
  has_number = not has_opening and starts_with_number(rest) and not @is_other_title(joint.end)
  match joint.kind {
    // Another code's citation is always a phrase of its own.
    :range | :dash | :broken_range if opening is some(next) and next.is_of_other_code() => :unclear
    :bare if has_number and not is_after_title => :unclear
    :list if has_number => :listed(joint.end)
    :range | :dash | :broken_range if has_number or has_opening => :range_end(joint.end, opening)
    :open_ended => :unclear
    :bare | :list | :range | :dash | :broken_range => if @stray_number_after(joint) is none {
      none
    } else {
      :unclear
    }
  }
}

// Returns where a number starts that's a few words on, and that belongs to no citation.
fn PhraseReader.stray_number_after(self, joint: Joint) -> Int? {
  start = @offset_of(try number_after_words(@paragraph[joint.tail..]))
  if @is_stray_number(joint.tail, start) { start } else { none }
}

// Whether no citation opens between one place and a number, or has that number as its title.
fn PhraseReader.is_stray_number(self, from: Int, number: Int) -> Bool {
  not (@first_opening(from) is some(next) and next.mark <= number)
    and @opening_from(number) is none
    and not @is_other_title(number)
}

// Returns where the number ends.
fn PhraseReader.read_item(
  self,
  edit phrase: Phrase,
  edit roles: Roles,
  start: Int,
  role: Role,
) -> Int {
  from self

  claim phrase.marks == old phrase.marks and @grows(old phrase, phrase)
  claim phrase.items == old phrase.items + [Item { first: @number_at(start) }]
  claim result == start + @number_at(start).size
  claim every end: Int {
    if is_section(roles, end) {
      is_section(old roles, end) or (role is :section and end == result)
    }
  }

  number = @number_at(start)
  phrase.items.push(Item { first: number })
  roles[start + number.size] = role
  start + number.size
}

// Reads a range's second end, which may repeat the sign and the title, and returns where it ends.
fn PhraseReader.read_range_end(self, edit phrase: Phrase, edit roles: Roles, start: Int) -> Int {
  from self

  spec second = @opening_from(start)
  claim @grows(old phrase, phrase) and keeps_items(old phrase, phrase)
  claim every mark in phrase.marks {
    (old phrase).marks.has(mark) or (second is some(opening) and is_mark_of(opening, mark))
  }

  claim if second is some(opening) {
    @is_read_to(phrase, opening, result) and doubts_title(phrase, opening)
  }

  claim adds_only_range_ends(old roles, roles, phrase)
  claim if (old phrase).items.last() is some(open) {
    phrase.is_doubtful
      or (open.last is none and any item in phrase.items {
        item.first == open.first and item.last == some(@number_at(second?.number else start))
      })
  }

  var number_start = start
  if @opening_from(start) is some(opening) {
    number_start = opening.number
    phrase.marks.append(marks_of(opening))
    if opening.sign is :loose { phrase.is_doubtful = true }

    // In "§ 100 THROUGH § 105", what looks like a title is the first end.
    if opening.prefix is some(prefix) and prefix.start == start {
      phrase.titles.push(@paragraph[prefix.start..prefix.end])
      if not has_plain_title(opening) { phrase.is_doubtful = true }
    }
  }

  number = @number_at(number_start)
  edit item = phrase.items.last() else panic("a range has a first end")
  is_chained = item.last is not none
  item.last = number
  if is_chained { phrase.is_doubtful = true }
  end = number_start + number.size
  roles[end] = :section
  phrase.second_ends = proof_only(phrase.second_ends + [SecondEnd { start, end }])
  end
}

fn PhraseReader.read_prefix(self, edit phrase: Phrase, roles: Roles, opening: Opening) {
  from self

  prefix = opening.title(roles) else return
  role = roles.get(prefix.end)
  phrase.titles.push(@paragraph[prefix.start..prefix.end])
  before_sign = @paragraph[..opening.start].trim_end()
  if not has_plain_title(opening) or role is not none or has_doubtful_title(before_sign) {
    phrase.is_doubtful = true
  }
}

// The section that was just cited is no title in "§ 12, § 101" or "§ 12 Banking Act § 101". It may
// be one before initials, or before the name of another code.
fn Opening.title(self, roles: Roles) -> Prefix? {
  prefix = try @prefix
  looks_like_title = prefix.form is :plain or @is_of_other_code()
  if looks_like_title or roles.get(prefix.end) is not some(:section) { prefix } else { none }
}

// A title can't stand before a word, as in "5 section 101".
fn has_plain_title(opening: Opening) -> Bool {
  opening.prefix is some(prefix) and prefix.form is :plain and opening.start == opening.mark
}

fn PhraseReader.source_at(self, start: Int) -> Source {
  claim @has_inner_number(start, result)

  if @other_title_after_of(start) is some(other) {
    prove if other.start > start {
      @is_title_from(start, other.start) and @is_inner_number(other.start)
    }

    return :other_title(other)
  }

  text = @paragraph[start..]
  if after_word(text, "this") is some(word) and not word.is_empty() {
    return :this(@paragraph.bytes.skip(@offset_of(word), letters_and_digits))
  }

  if after_word(text, "title") is some(rest) and starts_with_number(rest) {
    return :title(@offset_of(rest))
  }

  :other_words
}

// Reads what starts here, after an "of", and returns where that ends.
fn PhraseReader.read_source(
  self,
  edit phrase: Phrase,
  edit roles: Roles,
  start: Int,
  source: Source,
) -> Int {
  from self

  claim phrase.items == old phrase.items and @grows(old phrase, phrase)
  claim every end: Int {
    if is_section(roles, end) { is_section(old roles, end) }
  }

  claim if @has_inner_number(start, source) {
    every mark in phrase.marks { (old phrase).marks.has(mark) or @is_inner_number(mark) }
  }

  match source {
    :other_title(other) => {
      if other.start > start { phrase.marks.push(other.start) }
      phrase.titles.push(@paragraph[other.start..other.end])
      phrase.is_of_another_title = true
      phrase.is_doubtful = true
      other.name_end
    }
    :this(end) => {
      phrase.titles.push(@own_title)
      end
    }
    :title(number) => {
      title = @number_at(number)
      phrase.marks.push(number)
      phrase.titles.push(title)
      if title != @own_title { phrase.is_of_another_title = true }
      roles[number + title.size] = :title
      number + title.size
    }
    :other_words => {
      phrase.is_doubtful = true
      start
    }
  }
}

fn PhraseReader.number_at(self, start: Int) -> Str {
  @paragraph[start..number_end(@paragraph, start)]
}

fn PhraseReader.offset_of(self, rest: Str) -> Int { @paragraph.size - rest.size }

// Returns the citation of a section that starts here, with its title or else with its sign.
fn PhraseReader.opening_from(self, at: Int) -> Opening? {
  has_number = starts_with_number(@paragraph[at..])
  next = try @first_opening(if has_number { at + 1 } else { at })
  starts_here = if has_number {
    next.prefix is some(prefix)
      and prefix.start == at
      and prefix.form is not :comma
      and not starts_with_joining_word(@paragraph[prefix.end..].trim_start())
  } else {
    next.start == at
  }

  if starts_here and next.sign is not :title { next } else { none }
}

fn PhraseReader.first_opening(self, from: Int) -> read Opening? {
  @openings.get(@openings.partition_point(opening => opening.mark < from))
}
