// Runs of sections in the code's order, and which of the lapsed sections are in one.
import ./citation { Citation, SortKey, order_of }

// Both ends are in it. One section is a span from itself to itself.
pub data Span { first: Citation, last: Citation }

pub spec fn holds(span: Span, cited: Citation) -> Bool {
  order_of(span.first) <= order_of(cited) and order_of(cited) <= order_of(span.last)
}

// A range raises just the flags that citing each section in it would, since that section's own span
// holds it and no other.
pub proof fn one_section_holds_only_itself(section: Citation, cited: Citation) {
  claim holds(Span { first: section, last: section }, cited) == (cited == section)
}

pub proof fn span_keeps_to_its_title(span: Span, cited: Citation) {
  require span.first.title == span.last.title, holds(span, cited)

  claim cited.title == span.first.title
}

// Keeps sections in order with their keys, so that a span costs two binary searches, however many
// of the code's sections it holds.
pub type Index { pub readonly sections: Set<Citation>, entries: List<Entry> }
  claim every cited: Citation {
    @sections.has(cited) == @entries.any(entry => entry.citation == cited)
  }
  claim is_in_order(@entries)
  claim every entry in @entries { entry.key == order_of(entry.citation) }

type Entry { key: SortKey, citation: Citation }

spec fn is_in_order(entries: [Entry]) -> Bool {
  every a in 0..entries.size {
    every b in a..entries.size { entries[a].key <= entries[b].key }
  }
}

pub fn Index.new(citations: [Citation]) -> Index {
  claim every cited: Citation { result.sections.has(cited) == citations.has(cited) }

  var entries = citations.map(citation => Entry { key: citation.sort_key(), citation })
  entries.sort_by(entry => entry.key)
  Index { sections: Set.of(citations), entries }
}

pub fn Index.in_order(self) -> List<Citation> {
  claim every cited: Citation { result.has(cited) == @sections.has(cited) }

  @entries.map(entry => entry.citation)
}

pub fn Index.within(self, span: Span) -> List<Citation> {
  claim every cited: Citation {
    result.has(cited) == (@sections.has(cited) and holds(span, cited))
  }

  // Most spans are one section, and a hash finds that much sooner than a search does.
  if span.first == span.last {
    prove every cited: Citation { holds(span, cited) == (cited == span.first) } by {
      one_section_holds_only_itself(span.first, cited)
    }

    return if @sections.has(span.first) { [span.first] } else { [] }
  }

  (start, end) = bounds(@entries, span.first.sort_key(), span.last.sort_key())
  @entries[start..max(start, end)].map(entry => entry.citation)
}

// Returns where the entries from one key to another start and end.
fn bounds(entries: [Entry], first: SortKey, last: SortKey) -> (Int, Int) {
  proved require is_in_order(entries)
  claim every at, entry in entries { (at < result.0) == (entry.key < first) }
  claim every at, entry in entries { (at < result.1) == (entry.key <= last) }

  (
    entries.partition_point(entry => entry.key < first),
    entries.partition_point(entry => entry.key <= last),
  )
}
