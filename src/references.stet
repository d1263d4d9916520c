// Finds the references to a set of sections, in one pass over each paragraph.
import extra/multi_search
import ./citation { Citation, SectionNumber, continues_number }

// A reference may leave out its title, so the needles are a section sign and a section's number.
// The title is read from what comes before each match.
pub type Finder {
  wanted: Set<Citation>,
  numbers: List<SectionNumber>,
  searcher: multi_search.Searcher,
}

pub data TooManyToFind {}

const capitals_and_periods = ascii_set_where(c => c is 'A'..='Z' | '.')

pub fn Finder.new(wanted: [Citation]) -> Finder fails TooManyToFind {
  numbers = Set.of(wanted.map(citation => citation.section)).keys()
  needles = numbers.map(number => "§ {number}")
  searcher = multi_search.compile(needles.map(needle => needle.bytes), :longest, ignore_case: false)
    else fail TooManyToFind {}

  Finder { wanted: Set.of(wanted), numbers, searcher }
}

// The paragraph has to be evenly spaced, as a section's are.
pub fn Finder.references_in(self, paragraph: Str, own_title: Str) -> List<Citation> {
  var found = List<Citation>()
  @searcher.each_match(paragraph, hit => {
    // § 101 is also the start of § 1010 and § 101.5.
    is_whole = hit.end == paragraph.size or not continues_number(paragraph, hit.end)
    title = title_ending(paragraph[..hit.start]) else own_title
    if is_whole and Citation.of(title, @numbers[hit.index]) is some(cited) and @wanted.has(cited) {
      found.push(cited)
    }
  })

  found
}

// Returns the number that ends this text, which may be followed by a code's initials, as in
// "42 U.S.C.". It needn't be a well-formed title number.
fn title_ending(text: Str) -> Str? {
  (earlier, word) = last_word(text.trim_end())
  number_ending(if is_initials(word) { last_word(earlier).1 } else { word })
}

fn last_word(text: Str) -> (Str, Str) {
  (earlier, some(word)) = text.cut_last(' ') else return ("", text)
  (earlier, word)
}

fn is_initials(word: Str) -> Bool { word.bytes.skip(0, capitals_and_periods) == word.size }

// Leaves out whatever is joined to the front of the number, such as a bracket or a dash.
fn number_ending(word: Str) -> Str? {
  var start = word.size
  while start > 0 and (word[start - 1].is_digit() or word[start - 1].is_letter()) { start -= 1 }
  if start < word.size and word[start].is_digit() { word[start..] } else { none }
}
