// Decides which of a paragraph's citations are followed, and what those cite.
import ./citation { Citation }
import ./code { Code }
import ./references { Phrase, phrases_in }
import ./rules { sections_of }

pub data Reading {
  cited: List<Citation> = [],
  is_doubtful: Bool = false,  // whether any citation isn't followed
}

pub fn follow(code: Code, paragraph: Str, own_title: Str) -> Reading {
  spec all = phrases_in(paragraph, code.title_numbers)
  claim result.is_doubtful == any at in 0..all.size { not is_followed(code, all, at, own_title) }

  var reading = Reading {}, has_cited_another = false
  for phrase in phrases_in(paragraph, code.title_numbers) {
    has_clear_title = not phrase.titles.is_empty() or not has_cited_another
    if has_clear_title and cited_by(code, phrase, own_title) is some(cited) {
      reading.cited.push(cited)
    } else {
      reading.is_doubtful = true
    }

    if phrase.titles.any(title => title != own_title) { has_cited_another = true }
  }

  reading
}

spec fn is_followed(code: Code, phrases: [Phrase], at: Int, own_title: Str) -> Bool {
  not may_mean_another_title(phrases, at, own_title)
    and cited_by(code, phrases[at], own_title) is not none
}

// The last sign in "12 § 100 and § 101" may mean title 12.
spec fn may_mean_another_title(phrases: [Phrase], at: Int, own_title: Str) -> Bool {
  phrases[at].titles.is_empty() and any earlier in 0..at {
    any title in phrases[earlier].titles { title != own_title }
  }
}

// A citation that names no section of the code may have been misread, as in "in 2020 § 101".
fn cited_by(code: Code, phrase: Phrase, own_title: Str) -> Citation? {
  claim if result is some(cited) {
    not phrase.is_doubtful and any section in sections_of(code.titles) { section.citation == cited }
  }

  if phrase.is_doubtful { return none }

  cited = try Citation.of(phrase.titles.first() else own_title, phrase.number)
  if code.has(cited) { cited } else { none }
}
