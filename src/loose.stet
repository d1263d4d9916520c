// Recognizes the citations that a Finder doesn't follow, which have to be checked by hand. Listing
// a section needlessly costs a look, and missing one costs far more, so doubtful text counts.
part of references

const letters_and_digits = ascii_set_where(c => c is '0'..='9' | 'A'..='Z' | 'a'..='z')
const first_digits = ascii_set("123456789")
const brackets = ascii_set("()")
const division_words: List<Text> = ["chapter", "subchapter", "part", "article", "ch.", "art."]

const citing_words: List<Text> = [
  "section", "sections", "subsection", "subsections", "sec", "secs", "title", "titles", "tit",
]

const list_joiners: List<Text> = [",", ";", "&", "/", "and", "or", "nor"]

// A range may be typeset with any kind of hyphen or dash, or a minus sign. The first joiner that
// fits is taken, so a phrase comes before any shorter one that it starts with.
const range_joiners: List<Text> = [
  "through and including",
  "to and including",
  "up to and including",
  "up to",
  "through",
  "thru",
  "to",
  "-",
  "\u{2010}",
  "\u{2011}",
  "\u{2012}",
  "–",
  "—",
  "\u{2212}",
]

const open_ends: List<Text> = ["et seq", "et. seq", "ff", "and following"]

const name_joiners: List<Text> = ["of", "&", "("]

// Whether the paragraph cites in a way that a Finder doesn't follow: by a list or a range, with a
// title that may be misread, or with no sign, as in "section 101" and "12 U.S.C. 101".
pub fn has_loose_citation(paragraph: Str) -> Bool {
  // No place in the paragraph is passed over.
  claim every at in 0..paragraph.size {
    if appears_at(paragraph, "§", at) and is_loose_at(paragraph, at) { result }
  }

  claim every at in 1..paragraph.size {
    if is_cited_without_sign_at(paragraph, at) { result }
  }

  has_citation_without_sign(paragraph)
    or signs_in(paragraph).any(sign => is_loose_at(paragraph, sign))
}

// Whether a sign with no title, which is read as the section's own title's, may mean another's, as
// the last does in "12 § 100 and § 101" and in "12, § 101".
pub fn may_mean_another_title(paragraph: Str, own_title: Str, titles: Set<TitleNumber>) -> Bool {
  claim every earlier in 0..paragraph.size {
    every later in earlier..paragraph.size {
      if names_another_title(paragraph, own_title, earlier) and has_no_title(paragraph, later) {
        result
      }
    }
  }

  claim every at in 0..paragraph.size {
    if has_no_title(paragraph, at) and ends_with_title_and_comma(paragraph[..at], titles) { result }
  }

  signs = signs_in(paragraph)
  var has_cited_another = false
  for done, sign in signs {
    invariant every at in 0..done {
      if names_another_title(paragraph, own_title, signs[at]) {
        has_cited_another and every later in at..done { not has_no_title(paragraph, signs[later]) }
      }
    }

    before = paragraph[..sign]
    match title_ending(before) {
      some(title) => if title != own_title { has_cited_another = true }
      none => if has_cited_another or ends_with_title_and_comma(before, titles) { return true }
    }
  }

  false
}

spec fn names_another_title(paragraph: Str, own_title: Str, sign: Int) -> Bool {
  appears_at(paragraph, "§", sign)
    and title_ending(paragraph[..sign]) is some(title)
    and title != own_title
}

spec fn has_no_title(paragraph: Str, sign: Int) -> Bool {
  appears_at(paragraph, "§", sign) and title_ending(paragraph[..sign]) is none
}

fn ends_with_title_and_comma(text: Str, titles: Set<TitleNumber>) -> Bool {
  rest = (text.trim_end().strip_suffix(",") else return false).trim_end()
  titles.has(alphanumeric_end(rest)) and not ends_with_section(rest)
}

fn is_loose_at(paragraph: Str, sign: Int) -> Bool {
  before_sign = paragraph[..sign].trim_end()
  has_doubtful_title(before_sign)
    or follows_between(before_sign)
    or starts_list_or_range(paragraph[sign + "§".size..])
}

fn has_citation_without_sign(paragraph: Str) -> Bool {
  claim every at in 1..paragraph.size {
    if is_cited_without_sign_at(paragraph, at) { result }
  }

  var from = 0
  while paragraph.bytes[from..].find_in(first_digits) is some(offset) {
    if is_cited_without_sign_at(paragraph, from + offset) { return true }
    from += offset + 1
  }

  false
}

fn is_cited_without_sign_at(paragraph: Str, at: Int) -> Bool {
  if at == 0 or not first_digits.has(paragraph[at]) or letters_and_digits.has(paragraph[at - 1]) {
    return false
  }

  before = paragraph[..at].trim_end()
  ends_with_citing_word(before)
    or ends_with_citing_letter(before)
    or ends_with_title_and_initials(before)
    or ends_with_title_and_short_name(before)
}

fn ends_with_title_and_initials(text: Str) -> Bool {
  rest = without_initials(text)
  rest.size < text.size and number_ending(rest) is not none
}

// Whether the text ends with a number and then capitalized words, as in "12 Del. Code Ann." This is
// asked before every number, so it never looks back past the one before.
fn ends_with_title_and_short_name(text: Str) -> Bool {
  if not text.ends_with(".") { return false }

  last_digit = text.bytes.find_last_where(byte => byte.is_digit()) else return false
  (_, some(name)) = text[last_digit..].cut(' ') else return false
  name.words().all(is_capitalized) and number_ending(text.trim_suffix(name).trim_end()) is not none
}

fn is_capitalized(word: Str) -> Bool { word.get(0) is some('A'..='Z') }

// Whether the text ends with "s." or "ss." as a word of its own, unlike "lender's." or "cafés."
fn ends_with_citing_letter(text: Str) -> Bool {
  rest = text.strip_suffix("ss.") else text.strip_suffix("s.") else return false
  unjoined = rest.strip_suffix("'") else rest.strip_suffix("’") else rest.trim_suffix(".")
  last = unjoined.last_bytes(4).char_list().last() else return true
  not (last.is_digit() or unicode.is_letter(last))
}

fn ends_with_citing_word(text: Str) -> Bool {
  word = alphanumeric_end(text.trim_suffix("."))
  citing_words.any(citing => word.equals_no_case_ascii(citing))
}

// Whether the text before a sign ends with what's read as a title but is an earlier citation's
// section, as in "§ 12 AND", or a division of a title, as in "chapter 5", or with a title that a
// code's name hides, as in "12 Del. C."
fn has_doubtful_title(before_sign: Str) -> Bool {
  read_as_title = without_initials(before_sign)
  if number_ending(read_as_title) is not none {
    before_title = without_title(before_sign)
    return last_word_follows_sign(read_as_title)
      or division_words.any(word => ends_with_word(before_title, word))
  }

  before_name = without_name(before_sign)
  number_ending(before_name) is not none and not ends_with_section(before_name)
}

// The text is also tried whole, since "BETWEEN" after a number is read as a code's initials.
fn follows_between(before_sign: Str) -> Bool {
  ends_with_word(before_sign, "between") or ends_with_word(without_title(before_sign), "between")
}

// Leaves out what's read as the title of the sign that follows, and any initials after that.
fn without_title(before_sign: Str) -> Str {
  rest = without_initials(before_sign)
  rest.trim_suffix(number_ending(rest) else return before_sign).trim_end()
}

// The word may be in any case, but can't be just the end of a longer one.
fn ends_with_word(text: Str, word: Str) -> Bool {
  ending = text.last_bytes(word.size)
  ending.equals_no_case_ascii(word) and alphanumeric_end(text.trim_suffix(ending)).is_empty()
}

// The last word may hold more than the section's number, as in "§ 105(12".
fn last_word_follows_sign(text: Str) -> Bool { last_word(text).0.ends_with("§") }

fn ends_with_section(text: Str) -> Bool {
  last_word_follows_sign(text) and is_section_number(last_word(text).1)
}

// Leaves out the words at the end that could be a code's name, such as "Health & Safety Code".
// "See" isn't part of one, though it often follows a footnote's number.
fn without_name(text: Str) -> Str {
  var rest = text, before_name = text
  loop {
    (earlier, word) = last_word(rest)
    if is_capitalized(word) and word != "See" {
      // The title may be joined to a capitalized word, as in "Act—12".
      if number_ending(earlier) is not none { return earlier }

      before_name = earlier
    } else if not name_joiners.any(joiner => joiner == word) {
      return before_name
    }

    rest = earlier
  }
}

// Whether the text after a sign takes in more than one section, as "101(a), 102" or "101 to § 105"
// does. In a list, a citation that has its own sign is followed like any other.
fn starts_list_or_range(after_sign: Str) -> Bool {
  cited = after_sign.trim_start()
  if cited.starts_with("§") { return true }

  var rest = cited[number_end(cited, 0)..], is_range = false
  loop {
    rest = rest.trim_start()
    if after_any(rest, open_ends) is not none { return true }

    if after_any(rest, range_joiners) is some(later) {
      rest = later
      is_range = true
    } else if (after_any(rest, list_joiners) else after_brackets(rest)) is some(later) {
      rest = later
      is_range = false
    } else if is_range {
      return starts_with_number(rest) or rest.starts_with("§")
    } else {
      return starts_with_number(rest) and not starts_with_title(rest)
    }
  }
}

fn starts_with_number(text: Str) -> Bool {
  claim every number: SectionNumber {
    if text.starts_with(number) { result }
  }

  claim every number: TitleNumber {
    if text.starts_with(number) { result }
  }

  text.get(0) is some('1'..='9')
}

fn after_any(text: Str, prefixes: [Text]) -> Str? {
  from text

  found =
    try prefixes.first_where(prefix => text.first_bytes(prefix.size).equals_no_case_ascii(prefix))
  text[found.size..]
}

// Skips a subdivision such as (a), or an aside such as (relating to grants).
fn after_brackets(text: Str) -> Str? {
  inside = try text.strip_prefix("(")
  inside[try inside.find_in(brackets)..].strip_prefix(")")
}

// Whether the number that starts this text is the title of a citation, as in "12 U.S.C. § 101".
fn starts_with_title(text: Str) -> Bool {
  sign = text.find_bytes("§") else return false
  is_title_number(without_initials(text[..sign].trim_end()))
}

fn last_word(text: Str) -> (Str, Str) {
  (earlier, some(word)) = text.cut_last(' ') else return ("", text)
  (earlier, word)
}
