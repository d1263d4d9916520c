// What the followed phrases among a paragraph's first `count` account for.
part of following

spec fn has_followed_mark(
  code: Code,
  phrases: [Phrase],
  count: Int,
  own_title: Str,
  mark: Int,
) -> Bool {
  any at in 0..count {
    is_followed(code, phrases, at, own_title) and phrases[at].marks.has(mark)
  }
}

spec fn has_followed_span(
  code: Code,
  phrases: [Phrase],
  count: Int,
  own_title: Str,
  span: Span,
) -> Bool {
  any at in 0..count {
    is_followed(code, phrases, at, own_title)
      and spans_of(code, phrases[at], own_title) is some(spans)
      and spans.has(span)
  }
}
