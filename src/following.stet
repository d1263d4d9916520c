// Decides which of a paragraph's citations are followed, and what those cite.
import ./citation { Citation }
import ./code { Code }
import ./references { Item, Phrase, phrases_in, retitled_signs }
import ./rules { sections_of }
import ./spans { Span }

pub data Reading {
  spans: List<Span> = [],
  retitled: Set<Int> = Set(),  // the signs that would cite another title if they stood alone
  is_doubtful: Bool = false,   // whether any citation isn't followed
}

pub fn follow(code: Code, paragraph: Str, own_title: Str) -> Reading {
  spec all = phrases_in(paragraph, own_title, code.title_numbers)
  claim result.is_doubtful == any at in 0..all.size { not is_followed(code, all, at, own_title) }

  phrases = phrases_in(paragraph, own_title, code.title_numbers)
  last_of_another = phrases.find_last_where(phrase => phrase.is_of_another_title)
  var reading = Reading {}, has_cited_another = false
  for at, phrase in phrases {
    is_near_another = has_cited_another or (last_of_another is some(last) and at < last)
    has_clear_title = not phrase.titles.is_empty() or not is_near_another
    if has_clear_title and spans_of(code, phrase, own_title) is some(spans) {
      reading.retitled.extend(
        retitled_signs(paragraph, own_title, phrase.marks, title_of(phrase, own_title))
      )
      reading.spans.append(spans)
    } else {
      reading.is_doubtful = true
    }

    if phrase.titles.any(title => title != own_title) { has_cited_another = true }
  }

  reading
}

spec fn is_followed(code: Code, phrases: [Phrase], at: Int, own_title: Str) -> Bool {
  not may_mean_another_title(phrases, at, own_title)
    and spans_of(code, phrases[at], own_title) is not none
}

// The § 101 may be title 12's in "12 § 100 and § 101", and in "§ 101 or § 100 of title 12".
spec fn may_mean_another_title(phrases: [Phrase], at: Int, own_title: Str) -> Bool {
  follows_another = any earlier in phrases[..at] {
    any title in earlier.titles { title != own_title }
  }

  precedes_another = any later in phrases[at + 1..] { later.is_of_another_title }
  phrases[at].titles.is_empty() and (follows_another or precedes_another)
}

fn title_of(phrase: Phrase, own_title: Str) -> Str {
  from phrase, own_title

  phrase.titles.first() else own_title
}

// A citation that names a section that isn't in the code may have been misread, as in
// "in 2020 § 101", so none of it is followed.
fn spans_of(code: Code, phrase: Phrase, own_title: Str) -> List<Span>? {
  claim if result is some(spans) {
    not phrase.is_doubtful
      and spans.size == phrase.items.size
      and every span in spans { is_in(code, span.first) and is_in(code, span.last) }
  }

  title = title_of(phrase, own_title)
  if phrase.is_doubtful or phrase.titles.any(other => other != title) { return none }

  var spans = List<Span>()
  for item in phrase.items { spans.push(try span_of(code, title, item, phrase.is_plural)) }
  names_one = spans.all(span => span.first == spans[0].first and span.last == span.first)
  if phrase.is_plural and names_one { none } else { spans }
}

spec fn is_in(code: Code, cited: Citation) -> Bool {
  any section in sections_of(code.titles) { section.citation == cited }
}

fn span_of(code: Code, title: Str, item: Item, is_plural: Bool) -> Span? {
  last = item.last else return only_reading(code, title, item.first, is_plural)

  // A dash may stand for the hyphen in a number. Any other such range holds that section too.
  if last == item.first and section_in(code, title, "{last}-{last}") is not none { return none }
  range_in(code, title, item.first, last)
}

// After a plural, "100-105" is one section or a range, so long as the code allows just one reading.
fn only_reading(code: Code, title: Str, number: Str, is_plural: Bool) -> Span? {
  var readings = List<Span>()
  if section_in(code, title, number) is some(cited) {
    readings.push(Span { first: cited, last: cited })
  }

  for at, byte in number.bytes {
    if is_plural
        and byte == '-'
        and range_in(code, title, number[..at], number[at + 1..]) is some(range) {
      readings.push(range)
    }
  }

  if readings.size == 1 { readings.pop() } else { none }
}

fn range_in(code: Code, title: Str, first: Str, last: Str) -> Span? {
  span = Span { first: try section_in(code, title, first), last: try section_in(code, title, last) }
  if span.first.sort_key() <= span.last.sort_key() { span } else { none }
}

fn section_in(code: Code, title: Str, number: Str) -> Citation? {
  cited = try Citation.of(title, number)
  if code.has(cited) { cited } else { none }
}
