// Runs of sections in the code's order, and which of the lapsed sections are in one.
import ./citation { Citation }

// Both ends are in it. One section is a span from itself to itself.
pub data Span { first: Citation, last: Citation }

pub spec fn holds(span: Span, cited: Citation) -> Bool {
  span.first.sort_key() <= cited.sort_key() and cited.sort_key() <= span.last.sort_key()
}

// Keeps sections in order with their keys, so that a span costs two binary searches, however many
// of the code's sections it holds.
pub type Index { pub readonly sections: Set<Citation>, entries: List<Entry> }
  claim every cited: Citation {
    @sections.has(cited) == @entries.any(entry => entry.citation == cited)
  }
  claim @entries.is_sorted_by(entry => entry.key)
  claim every entry in @entries { entry.key == entry.citation.sort_key() }

type Entry { key: (List<(Int, Text)>, Text), citation: Citation }

pub fn Index.new(citations: [Citation]) -> Index {
  claim every cited: Citation { result.sections.has(cited) == citations.has(cited) }

  var entries = citations.map(citation => Entry { key: citation.sort_key(), citation })
  entries.sort_by(entry => entry.key)
  Index { sections: Set.of(citations), entries }
}

pub fn Index.in_order(self) -> List<Citation> {
  claim every cited: Citation { result.has(cited) == @sections.has(cited) }

  @entries.map(entry => entry.citation)
}

pub fn Index.within(self, span: Span) -> List<Citation> {
  claim every cited: Citation {
    result.has(cited) == (@sections.has(cited) and holds(span, cited))
  }

  // Most spans are one section, and a hash finds that much sooner than a search does.
  if span.first == span.last {
    return if @sections.has(span.first) { [span.first] } else { [] }
  }

  (first, last) = (span.first.sort_key(), span.last.sort_key())
  rest = @entries[@entries.partition_point(entry => entry.key < first)..]
  rest[..rest.partition_point(entry => entry.key <= last)].map(entry => entry.citation)
}
