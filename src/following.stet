// Decides which of a paragraph's citations are followed, and what those cite.
import ./citation { Citation }
import ./code { Code }
import ./references { Phrase, phrases_in, retitled_signs }
import ./rules { sections_of }

pub data Reading {
  cited: List<Citation> = [],
  retitled: Set<Int> = Set(),  // the signs that would cite another title if they stood alone
  is_doubtful: Bool = false,   // whether any citation isn't followed
}

pub fn follow(code: Code, paragraph: Str, own_title: Str) -> Reading {
  spec all = phrases_in(paragraph, own_title, code.title_numbers)
  claim result.is_doubtful == any at in 0..all.size { not is_followed(code, all, at, own_title) }

  phrases = phrases_in(paragraph, own_title, code.title_numbers)
  last_of_another = phrases.find_last_where(phrase => phrase.is_of_another_title)
  var reading = Reading {}, has_cited_another = false
  for at, phrase in phrases {
    is_near_another = has_cited_another or (last_of_another is some(last) and at < last)
    has_clear_title = not phrase.titles.is_empty() or not is_near_another
    if has_clear_title and cited_by(code, phrase, own_title) is some(cited) {
      reading.retitled.extend(
        retitled_signs(paragraph, own_title, phrase.marks, title_of(phrase, own_title))
      )
      reading.cited.append(cited)
    } else {
      reading.is_doubtful = true
    }

    if phrase.titles.any(title => title != own_title) { has_cited_another = true }
  }

  reading
}

spec fn is_followed(code: Code, phrases: [Phrase], at: Int, own_title: Str) -> Bool {
  not may_mean_another_title(phrases, at, own_title)
    and cited_by(code, phrases[at], own_title) is not none
}

// The § 101 may be title 12's in "12 § 100 and § 101", and in "§ 101 or § 100 of title 12".
spec fn may_mean_another_title(phrases: [Phrase], at: Int, own_title: Str) -> Bool {
  follows_another = any earlier in phrases[..at] {
    any title in earlier.titles { title != own_title }
  }

  precedes_another = any later in phrases[at + 1..] { later.is_of_another_title }
  phrases[at].titles.is_empty() and (follows_another or precedes_another)
}

fn title_of(phrase: Phrase, own_title: Str) -> Str {
  from phrase, own_title

  phrase.titles.first() else own_title
}

// A citation that names a section that isn't in the code may have been misread, as in
// "in 2020 § 101", so none of it is followed.
fn cited_by(code: Code, phrase: Phrase, own_title: Str) -> List<Citation>? {
  claim if result is some(all) {
    not phrase.is_doubtful and all.size == phrase.numbers.size and every cited in all {
      any section in sections_of(code.titles) { section.citation == cited }
    }
  }

  title = title_of(phrase, own_title)
  if phrase.is_doubtful or phrase.titles.any(other => other != title) { return none }

  var all = List<Citation>()
  for number in phrase.numbers { all.push(try section_in(code, title, number)) }
  if phrase.is_plural and all.all(cited => cited == all[0]) { return none }
  all
}

fn section_in(code: Code, title: Str, number: Str) -> Citation? {
  cited = try Citation.of(title, number)
  if code.has(cited) { cited } else { none }
}
