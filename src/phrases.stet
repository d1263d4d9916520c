// Reads each citation in a paragraph as it's worded, without looking up what it names.
part of references

pub data Phrase {
  marks: List<Int>,        // the signs, and the numbers with no sign, that it accounts for
  titles: List<Str> = [],  // each that it gives, or may be meant to
  number: Str,
  is_doubtful: Bool = false,
}

type PhraseReader {
  paragraph: Str,
  openings: List<Opening>,
  section_ends: Set<Int> = Set(),  // where each section's number that's been read ends
}

// The paragraph has to be evenly spaced, as a section's are.
pub fn phrases_in(paragraph: Str, titles: Set<TitleNumber>) -> List<Phrase> {
  from paragraph, titles

  // No place in the paragraph is passed over.
  claim every at in 0..paragraph.size {
    if is_mark(paragraph, at) {
      any phrase in result { phrase.marks.has(at) }
    }
  }

  openings = marks_in(paragraph).map(mark => opening_at(paragraph, mark, titles))
  var reader = PhraseReader { paragraph, openings }, phrases = List<Phrase>()
  for opening in openings { phrases.push(reader.read(opening)) }
  phrases
}

fn PhraseReader.read(edit self, opening: Opening) -> Phrase {
  end = number_end(@paragraph, opening.number)
  var phrase = Phrase { marks: [opening.mark], number: @paragraph[opening.number..end] }
  before = @paragraph[..opening.start].trim_end()
  if opening.sign is :loose or follows_between(before) { phrase.is_doubtful = true }

  if opening.prefix is some(prefix) {
    is_just_cited = @section_ends.has(prefix.end)
    if prefix.form is :plain {
      phrase.titles.push(prefix.title)
      if is_just_cited or has_doubtful_title(before) { phrase.is_doubtful = true }
    } else if not is_just_cited {
      phrase.titles.push(prefix.title)
      phrase.is_doubtful = true
    }
  }

  @section_ends.add(end)
  if @goes_on(joint_at(@paragraph, end)) { phrase.is_doubtful = true }
  phrase
}

// In a list, a citation that has its own sign is a phrase of its own.
fn PhraseReader.goes_on(self, joint: Joint) -> Bool {
  has_number = starts_with_number(@paragraph[joint.end..])
  has_opening = @opening_from(joint.end) is not none
  match joint.kind {
    :bare | :list => has_number and not has_opening
    :range => has_number or has_opening
    :open_ended => true
  }
}

// Returns the citation that starts here, with its title or else with its sign.
fn PhraseReader.opening_from(self, at: Int) -> Opening? {
  if not starts_with_number(@paragraph[at..]) {
    next = try @first_opening(at)
    return if next.start == at { next } else { none }
  }

  next = try @first_opening(at + 1)
  prefix = try next.prefix
  if prefix.end - prefix.title.size == at and prefix.form is :plain { next } else { none }
}

fn PhraseReader.first_opening(self, from: Int) -> read Opening? {
  @openings.get(@openings.partition_point(opening => opening.mark < from))
}
