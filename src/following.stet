// Decides which of a paragraph's citations are followed, and what those cite.
part proofs/following

import ./citation { Citation, has_disputed_order, is_plain_digits, order_of }
import ./code { Code }
import ./references {
  CodeName, Item, Phrase, is_behind_other_code, is_left_out, is_mark, is_passed_over,
  may_be_retitled, other_code_signs, phrases_in, retitled_signs,
}
import ./rules { sections_of }
import ./spans { Span }

pub data Reading {
  spans: List<Span> = [],

  // The places that the search for signs skips: each sign that would get the wrong title if it
  // stood alone, and another code's signs, with its numbers that have none.
  skipped_marks: Set<Int> = Set(),
  is_doubtful: Bool = false,  // whether any citation is neither followed nor passed over
}

pub fn follow(code: Code, paragraph: Str, own_title: Str, other_codes: [CodeName]) -> Reading {
  spec all = phrases_in(paragraph, own_title, code.title_numbers, other_codes)
  claim result.is_doubtful == any at in 0..all.size { not is_settled(code, all, at, own_title) }

  // A paragraph is off the list to check by hand only if each citation in it is followed, or is
  // another code's.
  claim result.is_doubtful or every mark in 0..paragraph.size {
    if is_mark(paragraph, mark) {
      has_followed_mark(code, all, all.size, own_title, mark)
        or any phrase in all { is_passed_over(phrase) and phrase.marks.has(mark) }
    }
  }

  // All that a followed citation names is cited, and nothing that another one names is.
  claim every span: Span {
    result.spans.has(span) == has_followed_span(code, all, all.size, own_title, span)
  }

  claim every sign in result.skipped_marks {
    (may_be_retitled(paragraph, sign) and has_followed_mark(code, all, all.size, own_title, sign))
      or any phrase in all {
        phrase.is_of_other_code() and is_left_out(paragraph, phrase, sign, code.title_numbers)
      }
  }

  // The search leaves out each sign behind another code's name, and all of a citation that's passed
  // over.
  claim every sign in 0..paragraph.size {
    if appears_at(paragraph, "§", sign)
        and is_behind_other_code(paragraph, sign, code.title_numbers, other_codes) {
      result.skipped_marks.has(sign)
    }
  }

  claim every phrase in all {
    if is_passed_over(phrase) {
      every mark in phrase.marks { result.skipped_marks.has(mark) }
    }
  }

  phrases = phrases_in(paragraph, own_title, code.title_numbers, other_codes)
  last_of_another = phrases.find_last_where(phrase => phrase.is_of_another_title)
  var reading = Reading {}, has_cited_another = false
  for at, phrase in phrases {
    invariant has_cited_another == any earlier in phrases[..at] {
      earlier.is_of_other_code() or any title in earlier.titles { title != own_title }
    }

    invariant reading.is_doubtful
      == any done in 0..at { not is_settled(code, all, done, own_title) }
    invariant every span: Span {
      reading.spans.has(span) == has_followed_span(code, all, at, own_title, span)
    }

    invariant every sign in reading.skipped_marks {
      (may_be_retitled(paragraph, sign) and has_followed_mark(code, all, at, own_title, sign))
        or any done in phrases[..at] {
          done.is_of_other_code() and is_left_out(paragraph, done, sign, code.title_numbers)
        }
    }

    invariant every done in phrases[..at] {
      every mark in done.marks {
        if done.is_of_other_code() and is_left_out(paragraph, done, mark, code.title_numbers) {
          reading.skipped_marks.has(mark)
        }
      }
    }

    is_near_another = has_cited_another or (last_of_another is some(last) and at < last)
    has_clear_title = not phrase.titles.is_empty() or not is_near_another
    prove has_clear_title == not may_mean_another_title(all, at, own_title)
    if phrase.is_of_other_code() {
      reading.skipped_marks.extend(other_code_signs(paragraph, phrase, code.title_numbers))
      if not is_passed_over(phrase) { reading.is_doubtful = true }
    } else if has_clear_title and spans_of(code, phrase, own_title) is some(spans) {
      reading.skipped_marks.extend(
        retitled_signs(paragraph, own_title, phrase.marks, title_of(phrase, own_title))
      )
      reading.spans.append(spans)
    } else {
      reading.is_doubtful = true
    }

    if phrase.is_of_other_code() or phrase.titles.any(title => title != own_title) {
      has_cited_another = true
    }
  }

  reading
}

spec fn is_settled(code: Code, phrases: [Phrase], at: Int, own_title: Str) -> Bool {
  is_passed_over(phrases[at]) or is_followed(code, phrases, at, own_title)
}

spec fn is_followed(code: Code, phrases: [Phrase], at: Int, own_title: Str) -> Bool {
  not phrases[at].is_of_other_code()
    and not may_mean_another_title(phrases, at, own_title)
    and spans_of(code, phrases[at], own_title) is not none
}

// The § 101 may be title 12's in "12 § 100 and § 101", and in "§ 101 or § 100 of title 12".
spec fn may_mean_another_title(phrases: [Phrase], at: Int, own_title: Str) -> Bool {
  follows_another = any earlier in phrases[..at] {
    earlier.is_of_other_code() or any title in earlier.titles { title != own_title }
  }

  precedes_another = any later in phrases[at + 1..] { later.is_of_another_title }
  phrases[at].titles.is_empty() and (follows_another or precedes_another)
}

fn title_of(phrase: Phrase, own_title: Str) -> Str {
  from phrase, own_title

  phrase.titles.first() else own_title
}

// A citation that names a section that isn't in the code may have been misread, as in
// "in 2020 § 101", so none of it is followed.
fn spans_of(code: Code, phrase: Phrase, own_title: Str) -> List<Span>? {
  spec covering = title_of(phrase, own_title)
  claim if result is not none {
    not phrase.is_doubtful and every other in phrase.titles { other == covering }
  }

  claim if result is some(spans) {
    spans.size == phrase.items.size and every at, span in spans {
      is_sound_span(code, covering, span)
        and is_written_as(span, phrase.items[at], phrase.is_plural)
    }
  }

  claim if result is some(spans) {
    every span in spans { is_undisputed(code, covering, span) }
  }

  title = title_of(phrase, own_title)
  if phrase.is_doubtful or phrase.titles.any(other => other != title) { return none }

  var spans = List<Span>()
  for done, item in phrase.items {
    invariant spans.size == done and every at, span in spans {
      is_sound_span(code, title, span) and is_written_as(span, phrase.items[at], phrase.is_plural)
    }

    span = try span_of(code, title, item, phrase.is_plural)
    is_range = item.last is not none or span.first.section != item.first
    if is_range and not has_agreed_order(code, span) { return none }

    spans.push(span)
  }

  names_one = spans.all(span => span.first == spans[0].first and span.last == span.first)
  if phrase.is_plural and names_one { none } else { spans }
}

// Between two plain numbers, every order of a title's sections has the same ones.
fn has_agreed_order(code: Code, range: Span) -> Bool {
  (is_plain_digits(range.first.section) and is_plain_digits(range.last.section))
    or not code.disputed_titles.has(range.first.title)
}

// Both ends are sections of this title in the files, and it doesn't run backward.
spec fn is_sound_span(code: Code, title: Str, span: Span) -> Bool {
  is_in(code, title, span.first)
    and is_in(code, title, span.last)
    and order_of(span.first) <= order_of(span.last)
}

// What it holds doesn't depend on how its title orders numbers such as 3.015 and 77aa.
spec fn is_undisputed(code: Code, title: Str, span: Span) -> Bool {
  span.first == span.last
    or (is_plain_digits(span.first.section) and is_plain_digits(span.last.section))
    or every section in sections_of(code.titles) {
      if section.citation.title == title { not has_disputed_order(section.citation.section) }
    }
}

spec fn is_in(code: Code, title: Str, cited: Citation) -> Bool {
  cited.title == title and any section in sections_of(code.titles) { section.citation == cited }
}

spec fn is_written_as(span: Span, item: Item, is_plural: Bool) -> Bool {
  (first, last) = (span.first.section, span.last.section)
  match item.last {
    some(end) => first == item.first and last == end
    none => (first == item.first and last == first)
      or (is_plural and item.first.bytes == first.bytes + "-".bytes + last.bytes)
  }
}

fn span_of(code: Code, title: Str, item: Item, is_plural: Bool) -> Span? {
  claim if result is some(span) {
    is_sound_span(code, title, span) and is_written_as(span, item, is_plural)
  }

  last = item.last else return only_reading(code, title, item.first, is_plural)

  // A dash may stand for the hyphen in a number. Any other such range holds that section too.
  if last == item.first and section_in(code, title, "{last}-{last}") is not none { return none }
  range_in(code, title, item.first, last)
}

// After a plural, "100-105" is one section or a range, so long as the code allows just one reading.
fn only_reading(code: Code, title: Str, number: Str, is_plural: Bool) -> Span? {
  claim if result is some(span) {
    is_sound_span(code, title, span) and is_written_as(span, Item { first: number }, is_plural)
  }

  var readings = List<Span>()
  if section_in(code, title, number) is some(cited) {
    readings.push(Span { first: cited, last: cited })
  }

  for at, byte in number.bytes {
    invariant every span in readings {
      is_sound_span(code, title, span) and is_written_as(span, Item { first: number }, is_plural)
    }

    if is_plural
        and byte == '-'
        and range_in(code, title, number[..at], number[at + 1..]) is some(range) {
      readings.push(range)
    }
  }

  if readings.size == 1 { readings.pop() } else { none }
}

fn range_in(code: Code, title: Str, first: Str, last: Str) -> Span? {
  span = Span { first: try section_in(code, title, first), last: try section_in(code, title, last) }
  if span.first.sort_key() <= span.last.sort_key() { span } else { none }
}

fn section_in(code: Code, title: Str, number: Str) -> Citation? {
  cited = try Citation.of(title, number)
  if code.has(cited) { cited } else { none }
}
