// Runs of sections in the code's order, and which of the lapsed sections are in one.
import ./citation { Citation }

// Both ends are in it. One section is a span from itself to itself.
pub data Span { first: Citation, last: Citation }

pub spec fn holds(span: Span, cited: Citation) -> Bool {
  span.first.sort_key() <= cited.sort_key() and cited.sort_key() <= span.last.sort_key()
}

// Keeps sections in order with their keys, so that a span costs two binary searches, however many
// of the code's sections it holds.
pub type Index { entries: List<Entry> }
  claim @entries.is_sorted_by(entry => entry.key)
  claim every entry in @entries { entry.key == entry.citation.sort_key() }

type Entry { key: (List<(Int, Text)>, Text), citation: Citation }

pub spec fn Index.has(self, cited: Citation) -> Bool {
  any entry in @entries { entry.citation == cited }
}

pub fn Index.new(citations: [Citation]) -> Index {
  claim every cited: Citation { result.has(cited) == citations.has(cited) }

  var entries = citations.map(citation => Entry { key: citation.sort_key(), citation })
  entries.sort_by(entry => entry.key)
  Index { entries }
}

pub fn Index.within(self, span: Span) -> List<Citation> {
  claim every cited: Citation { result.has(cited) == (@has(cited) and holds(span, cited)) }

  (first, last) = (span.first.sort_key(), span.last.sort_key())
  rest = @entries[@entries.partition_point(entry => entry.key < first)..]
  rest[..rest.partition_point(entry => entry.key <= last)].map(entry => entry.citation)
}
