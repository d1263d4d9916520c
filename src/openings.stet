// Finds each place where a citation may open, and what stands before it as its title. Listing a
// section needlessly costs a look, and missing one costs far more, so doubtful text counts.
part of references

const letters_and_digits = ascii_set_where(c => c is '0'..='9' | 'A'..='Z' | 'a'..='z')
const first_digits = ascii_set("123456789")
const name_joiners: List<Text> = ["of", "&", "("]

// A citation as far as its first number, as in "12 U.S.C. § 101".
type Opening {
  mark: Int,    // where its sign is, or its number if it has none
  start: Int,   // where its sign, or the word for one, starts
  number: Int,  // where its number starts
  sign: Sign,
  prefix: Prefix? = none,
  other_name: NamePlace? = none,
}

type Sign =
  | single
  | plural
  | loose  // is never followed
  | title  // as in "title 12", whose number isn't a section's

// The words that open a citation before a number, and the sign that each stands for.
table CitingWord | bare: Sign? | with_period: Sign {
  section        | :single     | :loose
  sections       | :plural     | :loose
  subsection     | :loose      | :loose
  subsections    | :loose      | :loose
  sec            | :loose      | :single
  secs           | :loose      | :plural
  s              | none        | :single
  ss             | none        | :plural
  title          | :title      | :title
  titles         | :title      | :title
  tit            | :title      | :title
}

// A number before a sign that may be its title.
type Prefix { start: Int, end: Int, form: PrefixForm }

type PrefixForm =
  | plain  // as in "12 §", or in "12 U.S.C. §" unless that's named as another code
  | named  // as in "12 Del. C. §", or before the name of another code
  | comma  // as in "12, §"

// Where the name of another code stands before a sign.
type NamePlace =
  | after_title  // straight between a well-formed title and the sign, as in "12 U.S.C. §"
  | apart        // as in "I.R.C. §", "42 U.S.C., §", "17-A M.R.S. §" or "40 C.F.R. part 60, §"

fn Opening.is_of_other_code(self) -> Bool { @other_name is not none }

// Whether there's a section sign here, or the number of a citation that has none.
pub spec fn is_mark(paragraph: Str, at: Int) -> Bool {
  appears_at(paragraph, "§", at) or is_cited_without_sign_at(paragraph, at)
}

fn marks_in(paragraph: Str, titles: Set<TitleNumber>, other_codes: [CodeName]) -> List<Int> {
  claim every at in 0..paragraph.size {
    if is_mark(paragraph, at) or is_other_codes_number_at(paragraph, at, titles, other_codes) {
      result.has(at)
    }
  }

  var marks = signs_in(paragraph), from = 0
  while paragraph.bytes[from..].find_in(first_digits) is some(offset) {
    invariant every at in 0..paragraph.size {
      if appears_at(paragraph, "§", at)
          or (at < from
            and (is_cited_without_sign_at(paragraph, at)
              or is_other_codes_number_at(paragraph, at, titles, other_codes))) {
        marks.has(at)
      }
    }

    number = from + offset
    if is_cited_without_sign_at(paragraph, number)
        or is_other_codes_number_at(paragraph, number, titles, other_codes) {
      marks.push(number)
    }

    from = number + 1
  }

  marks.sort()
  marks
}

fn opening_at(
  paragraph: Str,
  mark: Int,
  titles: Set<TitleNumber>,
  other_codes: [CodeName],
) -> Opening {
  claim result.mark == mark
  claim if is_behind_other_code(paragraph, mark, titles, other_codes) { result.is_of_other_code() }
  claim if other_codes.is_empty() { not result.is_of_other_code() }

  opening = sign_at(paragraph, mark, titles, other_codes)
  match other_name_before(paragraph, opening, titles, other_codes) {
    some(name) => Opening { ..opening, prefix: name.title, other_name: name.place }
    none => Opening {
      ..opening,
      prefix: prefix_ending(paragraph[..opening.start].trim_end(), titles),
    }
  }
}

// Reads just the sign, or what stands for one, and nothing before it.
fn sign_at(
  paragraph: Str,
  mark: Int,
  titles: Set<TitleNumber>,
  other_codes: [CodeName],
) -> Opening {
  claim if is_behind_other_code(paragraph, mark, titles, other_codes) {
    result.start == mark and result.sign is not :title
  }

  before = paragraph[..mark].trim_end()
  if paragraph[mark..].strip_prefix("§") is some(rest) {
    is_plural = rest.starts_with(" §")
    return Opening {
      mark,
      start: mark,
      number: paragraph.size - rest.trim_prefix(" §").trim_start().size,
      sign: if before.ends_with("§") { :loose } else if is_plural { :plural } else { :single },
    }
  }

  // A word that ends another code's name stands for no sign, as in "12 Soc. Sec. 101".
  if citing_word_ending(before) is some((start, sign))
      and other_title_ending(before, titles, other_codes) is none {
    is_after_sub = ends_with_word(before[..start], "sub-")
    return Opening { mark, start, number: mark, sign: if is_after_sub { :loose } else { sign } }
  }

  has_dotted_initials = ends_with_dotted_initials(before)
  Opening {
    mark,
    start: mark,
    number: mark,
    sign: if has_dotted_initials { :single } else { :loose },
  }
}

fn prefix_ending(text: Str, titles: Set<TitleNumber>) -> Prefix? {
  if prefix_of(without_initials(text), :plain) is some(prefix) { return prefix }
  if prefix_of(without_name(text), :named) is some(prefix) { return prefix }

  prefix = try prefix_of((try text.strip_suffix(",")).trim_end(), :comma)
  if titles.has(text[prefix.start..prefix.end]) { prefix } else { none }
}

fn prefix_of(text: Str, form: PrefixForm) -> Prefix? {
  title = try number_ending(text)
  Prefix { start: text.size - title.size, end: text.size, form }
}

fn is_cited_without_sign_at(paragraph: Str, at: Int) -> Bool {
  if not is_number_start(paragraph, at) { return false }

  before = paragraph[..at].trim_end()
  citing_word_ending(before) is not none
    or ends_with_title_and_initials(before)
    or ends_with_title_and_short_name(before)
}

fn is_number_start(paragraph: Str, at: Int) -> Bool {
  at > 0 and first_digits.has(paragraph[at]) and not letters_and_digits.has(paragraph[at - 1])
}

fn ends_with_title_and_initials(text: Str) -> Bool {
  rest = without_initials(text)
  rest.size < text.size and number_ending(rest) is not none
}

// Whether each initial after a title has its period, as in "12 U. S. C." and not in "12 PA.C.S."
fn ends_with_dotted_initials(text: Str) -> Bool {
  initials = text[without_initials(text).size..].replace(" ", "")
  ends_with_title_and_initials(text)
    and initials.bytes.chunks(2).all(initial => initial is ['A'..='Z', '.'])
}

// Whether the text ends with a number and then capitalized words, as in "12 Del. Code Ann." This is
// asked before every number, so it never looks back past the one before.
fn ends_with_title_and_short_name(text: Str) -> Bool {
  if not text.ends_with(".") { return false }

  last_digit = text.bytes.find_last_where(byte => byte.is_digit()) else return false
  (_, some(name)) = text[last_digit..].cut(' ') else return false
  name.words().all(is_capitalized) and number_ending(text.trim_suffix(name).trim_end()) is not none
}

fn is_capitalized(word: Str) -> Bool { word.get(0) is some('A'..='Z') }

// Returns where the word starts, and the sign that it stands for.
fn citing_word_ending(text: Str) -> (Int, Sign)? {
  unpunctuated = text.trim_suffix(".")
  letters = alphanumeric_end(unpunctuated)
  word = try CitingWord.all.first_where(citing => letters.equals_no_case_ascii(citing.name))
  if word is :s | :ss and not ends_with_citing_letter(text) { return none }

  sign = if text.ends_with(".") { word.with_period } else { try word.bare }
  (unpunctuated.size - letters.size, sign)
}

// Whether the text ends with "s." or "ss." as a word of its own, unlike "lender's." or "cafés."
fn ends_with_citing_letter(text: Str) -> Bool {
  rest = text.strip_suffix("ss.") else text.strip_suffix("s.") else return false
  unjoined = rest.strip_suffix("'") else rest.strip_suffix("’") else rest.trim_suffix(".")
  last = unjoined.last_bytes(4).char_list().last() else return true
  not (last.is_digit() or unicode.is_letter(last))
}

// Whether the text before a sign ends with what's read as a title but is part of an earlier
// citation, as in "§ 105(12", or a division of a title, as in "chapter 5".
fn has_doubtful_title(before_sign: Str) -> Bool {
  last_word(without_initials(before_sign)).0.ends_with("§")
    or may_number_a_part(without_title(before_sign))
}

// The text is also tried whole, since "BETWEEN" after a number is read as a code's initials.
fn follows_between(before_sign: Str) -> Bool {
  ends_with_word(before_sign, "between") or ends_with_word(without_title(before_sign), "between")
}

// Leaves out what's read as the title of the sign that follows, and any initials after that.
fn without_title(before_sign: Str) -> Str {
  rest = without_initials(before_sign)
  rest.trim_suffix(number_ending(rest) else return before_sign).trim_end()
}

// The word may be in any case, but can't be just the end of a longer one.
fn ends_with_word(text: Str, word: Str) -> Bool {
  ending = text.last_bytes(word.size)
  ending.equals_no_case_ascii(word) and alphanumeric_end(text.trim_suffix(ending)).is_empty()
}

// Leaves out the words at the end that could be a code's name, such as "Health & Safety Code".
// "See" isn't part of one, though it often follows a footnote's number. Nor is "Sec.1,", or
// each citation in a long row of those would look back over all the others.
fn without_name(text: Str) -> Str {
  var rest = text, before_name = text
  loop {
    (earlier, word) = last_word(rest)
    if is_capitalized(word) and word != "See" and not holds_citation(word) {
      // The title may be joined to a capitalized word, as in "Act—12".
      if number_ending(earlier) is not none { return earlier }

      before_name = earlier
    } else if not name_joiners.any(joiner => joiner == word) {
      return before_name
    }

    rest = earlier
  }
}

fn holds_citation(word: Str) -> Bool {
  word.find_in(first_digits) is some(at) and is_cited_without_sign_at(word, at)
}

fn last_word(text: Str) -> (Str, Str) {
  (earlier, some(word)) = text.cut_last(' ') else return ("", text)
  (earlier, word)
}
