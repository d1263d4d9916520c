import ./helpers { cite }

// These are in the code's order.
const in_order: List<Text> = [
  "2 § 9", "2 § 10", "2 § 10-1", "2 § 10.1", "2 § 10.10", "2 § 10a", "2 § 100", "2A § 10",
  "10 § 10",
]

test "a span holds its ends and what's between them, whichever of those are in the index" (
  left_out: u8,
) {
  all = in_order.map(text => cite(text))
  kept = all.filter(cited => (Int(left_out) >> (all.find(cited) else 0)) % 2 == 0)
  index = Index.new(kept.reversed())
  for first in 0..all.size {
    for last in first..all.size {
      expect index.within(Span { first: all[first], last: all[last] })
        == all[first..=last].filter(cited => kept.has(cited))
    }
  }
}

expect Index.new([]).within(Span { first: cite("1 § 1"), last: cite("1 § 9") }).is_empty()
