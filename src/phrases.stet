// Reads each citation in a paragraph as it's worded, without looking up what it names.
part of references

pub data Phrase {
  marks: List<Int>,        // the signs, and the numbers with no sign, that it accounts for
  titles: List<Str> = [],  // each that it gives, or may be meant to
  number: Str,
  is_of_another_title: Bool = false,  // whether it says "of title", and not of its section's own
  is_doubtful: Bool = false,
}

type PhraseReader {
  paragraph: Str,
  own_title: Str,
  openings: List<Opening>,
  number_ends: Map<Int, Role> = Map(),  // where each number that's been read ends
}

type Role = section | title

// The paragraph has to be evenly spaced, as a section's are.
pub fn phrases_in(paragraph: Str, own_title: Str, titles: Set<TitleNumber>) -> List<Phrase> {
  from paragraph, own_title

  // No place in the paragraph is passed over.
  claim every at in 0..paragraph.size {
    if is_mark(paragraph, at) {
      any phrase in result { phrase.marks.has(at) }
    }
  }

  openings = marks_in(paragraph).map(mark => opening_at(paragraph, mark, titles))
  var reader = PhraseReader { paragraph, own_title, openings }
  var phrases = List<Phrase>(), taken = Set<Int>()
  for opening in openings {
    if taken.has(opening.mark) { continue }

    phrase = reader.read(opening)
    taken.extend(phrase.marks)
    phrases.push(phrase)
  }

  phrases
}

fn PhraseReader.read(edit self, opening: Opening) -> Phrase {
  number = @number_at(opening.number)
  var phrase = Phrase { marks: [opening.mark], number }
  before = @paragraph[..opening.start].trim_end()
  if opening.sign is :title {
    phrase.titles.push(number)
    phrase.is_of_another_title = number != @own_title and ends_with_word(before, "of")
    phrase.is_doubtful = true
    return phrase
  }

  if opening.sign is :loose or follows_between(before) { phrase.is_doubtful = true }
  @read_prefix(edit phrase, opening)

  end = opening.number + number.size
  @number_ends[end] = :section
  var joint = joint_at(@paragraph, end)
  if @after_of(joint) is some(start) {
    joint = joint_at(@paragraph, @read_title(edit phrase, start))
    if @after_of(joint) is not none { phrase.is_doubtful = true }
  }

  if @goes_on(joint) { phrase.is_doubtful = true }
  phrase
}

fn PhraseReader.read_prefix(self, edit phrase: Phrase, opening: Opening) {
  from self

  prefix = opening.prefix else return
  role = @number_ends.get(prefix.end)
  if prefix.form is not :plain and role is some(:section) { return }

  phrase.titles.push(@paragraph[prefix.start..prefix.end])
  before_sign = @paragraph[..opening.start].trim_end()
  if not has_plain_title(opening) or role is not none or has_doubtful_title(before_sign) {
    phrase.is_doubtful = true
  }
}

// A title can't stand before a word, as in "5 section 101".
fn has_plain_title(opening: Opening) -> Bool {
  opening.prefix is some(prefix) and prefix.form is :plain and opening.start == opening.mark
}

// Returns where the text goes on, if "of" comes straight after a number and its brackets.
fn PhraseReader.after_of(self, joint: Joint) -> Int? {
  if joint.ends_with_joiner { return none }
  @offset_of(try after_word(@paragraph[joint.end..], "of"))
}

// Reads "title 12" or "this chapter" after an "of", and returns where that ends.
fn PhraseReader.read_title(edit self, edit phrase: Phrase, start: Int) -> Int {
  text = @paragraph[start..]
  if after_word(text, "this") is some(word) and not word.is_empty() {
    phrase.titles.push(@own_title)
    return @paragraph.bytes.skip(@offset_of(word), letters_and_digits)
  }

  if after_word(text, "title") is some(rest) and starts_with_number(rest) {
    mark = @offset_of(rest)
    title = @number_at(mark)
    phrase.marks.push(mark)
    phrase.titles.push(title)
    if title != @own_title { phrase.is_of_another_title = true }
    @number_ends[mark + title.size] = :title
    return mark + title.size
  }

  phrase.is_doubtful = true
  start
}

fn PhraseReader.number_at(self, start: Int) -> Str {
  @paragraph[start..number_end(@paragraph, start)]
}

fn PhraseReader.offset_of(self, rest: Str) -> Int { @paragraph.size - rest.size }

// In a list, a citation that has its own sign is a phrase of its own.
fn PhraseReader.goes_on(self, joint: Joint) -> Bool {
  has_number = starts_with_number(@paragraph[joint.end..])
  has_opening = @opening_from(joint.end) is not none
  match joint.kind {
    :bare | :list => has_number and not has_opening
    :range => has_number or has_opening
    :open_ended => true
  }
}

// Returns the citation that starts here, with its title or else with its sign.
fn PhraseReader.opening_from(self, at: Int) -> Opening? {
  if not starts_with_number(@paragraph[at..]) {
    next = try @first_opening(at)
    return if next.start == at { next } else { none }
  }

  next = try @first_opening(at + 1)
  prefix = try next.prefix
  if prefix.start == at and prefix.form is :plain { next } else { none }
}

fn PhraseReader.first_opening(self, from: Int) -> read Opening? {
  @openings.get(@openings.partition_point(opening => opening.mark < from))
}
