// Finds the references to a set of sections, in one pass over each paragraph.
part openings, names, parts, other_codes, joints, phrases, clues, proofs/phrases, proofs/references

import unicode
import extra/multi_search
import ./citation {
  Citation, SectionNumber, TitleNumber, continues_number, is_section_number, is_title_number,
}
import ./owners { Clue, Clues, Owner }

// A reference may leave out its title, so the needles are a section sign and a section's number.
// The title is read from what comes before each match.
pub type Finder {
  pub readonly wanted: Set<Citation>,
  numbers: List<SectionNumber>,
  searcher: multi_search.Searcher,
}
  claim every cited in @wanted { @numbers.has(cited.section) }
  // The searcher finds the leftmost of these numbers that follows a sign, and the longest one
  // there.
  claim every text: List<u8> {
    every from in 0..=text.size {
      is_next_match(@numbers, text, from, @searcher.find(text, from))
    }
  }

pub data TooManyToFind {}

const capitals_and_periods = ascii_set_where(c => c is 'A'..='Z' | '.')

pub fn Finder.new(wanted: [Citation]) -> Finder fails TooManyToFind {
  claim if succeeds {
    every cited: Citation { result.wanted.has(cited) == wanted.has(cited) }
  }

  numbers = Set.of(wanted.map(citation => citation.section)).keys()
  needles = numbers.map(number => "§ {number}")
  searcher = multi_search.compile(needles.map(needle => needle.bytes), :longest, ignore_case: false)
    else fail TooManyToFind {}

  Finder { wanted: Set.of(wanted), numbers, searcher }
}

// What it is for a paragraph in this title to cite a section, with no searcher involved. A skipped
// sign doesn't count, since the words around it give it another title or make it another code's.
pub spec fn is_cited(
  paragraph: Str,
  own_title: Str,
  skipped_marks: Set<Int>,
  cited: Citation,
) -> Bool {
  opaque

  any at in 0..paragraph.size {
    is_cited_at(paragraph, own_title, cited, at) and not skipped_marks.has(at)
  }
}

pub spec fn is_cited_at(paragraph: Str, own_title: Str, cited: Citation, at: Int) -> Bool {
  end = at + "§ ".size + cited.section.size
  is_signed_at(paragraph, cited.section, at)
    and (end == paragraph.size or not continues_number(paragraph, end))
    and title_at(paragraph, at, own_title) == some(cited.title)
}

spec fn is_signed_at(text: [u8], number: [u8], at: Int) -> Bool {
  appears_at(text, "§ ".bytes + number, at)
}

// A citation in its printed form counts wherever it stands apart from the words around it.
pub proof fn printed_form_is_cited(
  paragraph: Str,
  own_title: Str,
  skipped_marks: Set<Int>,
  cited: Citation,
  start: Int,
) {
  spec sign = start + cited.title.size + 1
  spec end = start + cited.text().size

  require appears_at(paragraph, cited.text(), start)
  require start == 0 or not is_alphanumeric(paragraph[start - 1])
  require end == paragraph.size or not continues_number(paragraph, end)
  require if skipped_marks.has(sign) { may_be_retitled(paragraph, sign) }

  claim is_cited(paragraph, own_title, skipped_marks, cited)

  prove is_signed_at(paragraph, cited.section, sign)
}

spec fn is_alphanumeric(byte: u8) -> Bool { byte is '0'..='9' | 'A'..='Z' | 'a'..='z' }

// The paragraph has to be evenly spaced, as a section's are.
pub fn Finder.references_in(
  self,
  paragraph: Str,
  own_title: Str,
  skipped_marks: Set<Int>,
) -> List<Citation> {
  claim every cited in @wanted {
    if is_cited(paragraph, own_title, skipped_marks, cited) { result.has(cited) }
  }

  claim every cited in result {
    @wanted.has(cited) and is_cited(paragraph, own_title, skipped_marks, cited)
  }

  var found = List<Citation>(), from = 0
  while @searcher.find(paragraph, from) is some(hit) {
    invariant 0 <= from <= paragraph.size
    invariant every cited in found {
      @wanted.has(cited) and is_cited(paragraph, own_title, skipped_marks, cited)
    }

    invariant every cited in @wanted {
      every at in 0..from {
        if is_cited_at(paragraph, own_title, cited, at) and not skipped_marks.has(at) {
          found.has(cited)
        }
      }
    }

    // The only citation that can start between here and the end of the match is the match itself.
    prove is_next_match(@numbers, paragraph, from, some(hit))
    prove every cited in @wanted {
      every at in from..hit.end {
        if is_cited_at(paragraph, own_title, cited, at) {
          at == hit.start and cited.section == @numbers[hit.index]
        }
      }
    } by {
      only_the_match_is_whole(@numbers, paragraph, from, hit, cited.section, at)
    }

    // § 101 is also the start of § 1010 and § 101.5.
    is_whole = hit.end == paragraph.size or not continues_number(paragraph, hit.end)
    if is_whole
        and not skipped_marks.has(hit.start)
        and title_at(paragraph, hit.start, own_title) is some(title)
        and Citation.of(title, @numbers[hit.index]) is some(cited)
        and @wanted.has(cited) {
      prove is_cited_at(paragraph, own_title, cited, hit.start)
      found.push(cited)
    }

    from = hit.end
  }

  found
}

// Returns those signs of a citation in this title that would be read with another if they stood
// alone, as the one in "§ 101 of title 12" would.
pub fn retitled_signs(paragraph: Str, own_title: Str, marks: [Int], title: Str) -> List<Int> {
  claim every sign in result { marks.has(sign) and may_be_retitled(paragraph, sign) }

  marks.filter(
    mark => may_be_retitled(paragraph, mark)
      and title_at(paragraph, mark, own_title) is some(alone)
      and alone != title
  )
}

// A sign that has a number straight before it keeps that as its title.
pub fn may_be_retitled(paragraph: Str, at: Int) -> Bool {
  paragraph[at..].starts_with("§") and number_ending(paragraph[..at].trim_end()) is none
}

// Returns where each section sign starts.
fn signs_in(paragraph: Str) -> List<Int> {
  claim every at in 0..paragraph.size {
    if appears_at(paragraph, "§", at) { result.has(at) }
  }

  claim result.is_sorted()

  var signs = List<Int>(), from = 0
  while paragraph.bytes[from..].find_bytes("§") is some(offset) {
    invariant signs.is_sorted() and every sign in signs { sign < from }

    signs.push(from + offset)
    from += offset + 1
  }

  signs
}

// Returns where the run of characters that could be a section's number ends.
fn number_end(text: Str, start: Int) -> Int {
  var end = start
  while end < text.size and continues_number(text, end) { end += 1 }

  end
}

// Returns the title of the citation whose section sign is here, or none if the sign is the second
// of two, which start a list or a range.
fn title_at(paragraph: Str, sign: Int, own_title: Str) -> Str? {
  before = paragraph[..sign]
  if before.ends_with("§ ") { return none }
  some(title_ending(before) else own_title)
}

// Returns the number that ends this text, which may be followed by a code's initials, as in
// "42 U.S.C.". It needn't be a well-formed title number.
fn title_ending(text: Str) -> Str? {
  claim every title: TitleNumber {
    if ends_with_title(text, title) { result == some(title) }
  }

  number_ending(without_initials(text.trim_end()))
}

fn number_ending(text: Str) -> Str? {
  claim if result is not none { text.bytes.last() is some(last) and is_alphanumeric(last) }
  claim every title: TitleNumber {
    if ends_with_number(text, title) { result == some(title) }
  }

  number = alphanumeric_end(text)
  if number.get(0) is some('0'..='9') { number } else { none }
}

// Initials are one word of capitals, as in "42 USC", or several letters with periods, however
// they're spaced. One such letter may end a number and a sentence, as in "§ 2A."
fn without_initials(text: Str) -> Str {
  claim every title: TitleNumber {
    if ends_with_number(text, title) { result == text }
  }

  var rest = text, letters = 0
  while rest.ends_with(".") and rest.get(rest.size - 2) is some('A'..='Z') {
    invariant text.ends_with(".") or (rest == text and letters == 0)

    rest = rest[..rest.size - 2].trim_end()
    letters += 1
  }

  if letters >= 2 and number_ending(rest) is not none { return rest }

  earlier = text.trim_end_chars(capitals_and_periods)
  earlier.strip_suffix(" ") else text
}

// Leaves out whatever is joined to the front of a word or a number, such as a bracket or a dash.
fn alphanumeric_end(word: Str) -> Str {
  claim result.is_empty() or (word.bytes.last() is some(last) and is_alphanumeric(last))
  claim every title: TitleNumber {
    if ends_with_number(word, title) { result == title }
  }

  var start = word.size
  while start > 0 and (word[start - 1].is_digit() or word[start - 1].is_letter()) { start -= 1 }

  word[start..]
}
