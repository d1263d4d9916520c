// Reads the words that join a citation's number to whatever comes next.
part of references

const brackets = ascii_set("()")

const list_joiners: List<Text> = [",", ";", "&", "/", "and", "or", "nor"]

// Only these are sure to mean a range, since "to" may be prose, as in "apply § 5 to § 101".
const through_words: List<Text> = ["through", "thru"]
const range_words = through_words + ["to", "up to"]

// After these, or a range's word, a citation may go on to a number that's a few words away.
const conjunctions: List<Text> = ["and/or", "and", "or", "nor", "as well as"]
const max_words_between = 3

const open_ends: List<Text> = ["et seq", "et. seq", "ff", "and following"]

// The joining words and brackets after a number, and where the text goes on after them.
type Joint {
  kind: JointKind = :bare,
  end: Int,
  tail: Int,                       // where the number's subdivisions end, as in "101(a) or (b)"
  ends_with_joiner: Bool = false,  // as "101(a) and" does, and "101(a) and (b)" doesn't
  has_nested_brackets: Bool = false,
  is_through: Bool = false,  // whether its last range's word or dash is "through" or "thru"
}

type JointKind =
  | bare          // as in "101(a)"
  | list          // as in "101(a), or"
  | range         // as in "101 through"
  | dash          // as in "101–"
  | broken_range  // as in "101 through (and including)"
  | open_ended    // as in "101 et seq."

fn joint_at(paragraph: Str, start: Int) -> Joint {
  var joint = Joint { end: start, tail: start }, rest = paragraph[start..]
  loop {
    rest = rest.trim_start()
    joint.end = paragraph.size - rest.size
    if after_any(rest, open_ends) is not none { return Joint { ..joint, kind: :open_ended } }

    if after_word(after_comma(rest), "inclusive") is some(later) {
      rest = if joint.kind is :range { after_comma(later) } else { after_comma_before_of(later) }
      joint.tail = paragraph.size - rest.size
      joint.kind = joined(joint.kind, :bare)
      joint.ends_with_joiner = false
    } else if after_joiner(rest) is some((kind, later)) {
      if kind is not :list {
        joint.is_through = after_any(rest, through_words) is not none
      }

      rest = later
      joint.kind = joined(joint.kind, kind)
      joint.ends_with_joiner = true
    } else if (after_brackets(rest) else after_nested_brackets(rest)) is some(later) {
      if after_brackets(rest) is none { joint.has_nested_brackets = true }

      // The brackets in "101 or (if need be) also 105" are among the words after the "or".
      is_aside = joint.tail == start or rest[..rest.size - later.size].has(' ')
      if not is_aside or after_conjunction(paragraph[joint.tail..]) is none {
        joint.tail = paragraph.size - later.size
      }

      rest = later
      joint.kind = joined(joint.kind, :bare)
      joint.ends_with_joiner = false
    } else {
      return joint
    }
  }
}

// What a joint becomes with one more joiner, or with brackets, which are bare.
table joined(earlier: JointKind, later: JointKind) -> JointKind {
  :range | :bare or :list => :broken_range
  :dash  | :bare          => :bare
  _      | :bare          => earlier
  _      | _              => later
}

fn after_joiner(text: Str) -> (JointKind, Str)? {
  if after_any(text, range_words) is some(rest) { return (:range, after_including(rest)) }
  if after_dash(text) is some(rest) { return (:dash, rest) }
  (:list, try after_any(text, list_joiners))
}

// Skips any "and including", with its commas.
fn after_including(text: Str) -> Str {
  (after_any(after_comma(text), ["and including"]) else return text).trim_prefix(",")
}

fn after_comma(text: Str) -> Str { text.trim_start().trim_prefix(",").trim_start() }

fn after_open_end(text: Str) -> Str? {
  after_comma_before_of((try after_any(text, open_ends)).trim_prefix("."))
}

// The comma in "inclusive, of title 12" or "et seq., of" doesn't part the "of" from its citation.
fn after_comma_before_of(text: Str) -> Str {
  if after_word(after_comma(text), "of") is none { text } else { after_comma(text) }
}

// Returns the text from the number on, if this goes on as ", or, if applicable, 105" does.
fn number_after_words(text: Str) -> Str? {
  var rest = try after_conjunction(text)
  for _ in 0..=max_words_between {
    rest = unicode.split_prefix_where(rest, is_between_words).1
    if starts_with_number(rest) { return rest }
    rest = unicode.split_prefix_where(rest, c => not is_between_words(c)).1
  }

  none
}

// Skips any comma, and then a whole conjunction or range's word.
fn after_conjunction(text: Str) -> Str? {
  words = after_comma(text)
  rest = try (after_any(words, conjunctions) else after_any(words, range_words))
  if rest.get(0) is some(next) and next.is_letter() { none } else { after_including(rest) }
}

fn is_between_words(c: Char) -> Bool { c is ' ' | ',' or (c != '-' and is_dash(c)) }

fn after_dash(text: Str) -> Str? {
  (first, size) = try text.bytes.decode_char(0)
  if is_dash(first) { text[size..] } else { none }
}

// A range may be typeset with any kind of hyphen or dash, or a minus sign.
fn is_dash(c: Char) -> Bool { unicode.category(c) is :dash_punctuation or c == '\u{2212}' }

// In capitals, such a word could be taken for a code's initials or name.
fn starts_with_joining_word(text: Str) -> Bool {
  after_word(text, "of") is not none
    or after_word(text, "inclusive") is not none
    or (after_joiner(text) is some((_, rest)) and rest.starts_with(" "))
}

fn starts_with_number(text: Str) -> Bool {
  claim every number: SectionNumber {
    if text.starts_with(number) { result }
  }

  claim every number: TitleNumber {
    if text.starts_with(number) { result }
  }

  text.get(0) is some('1'..='9')
}

fn after_any(text: Str, prefixes: [Text]) -> Str? {
  from text

  found =
    try prefixes.first_where(prefix => text.first_bytes(prefix.size).equals_no_case_ascii(prefix))
  text[found.size..]
}

// The word may be in any case, but can't be just the start of a longer one.
fn after_word(text: Str, word: Str) -> Str? {
  from text

  end = text.bytes.skip(0, letters_and_digits)
  if text[..end].equals_no_case_ascii(word) { text[end..].trim_start() } else { none }
}

// Skips a subdivision such as (a), or an aside such as (relating to grants).
fn after_brackets(text: Str) -> Str? {
  inside = try text.strip_prefix("(")
  inside[try inside.find_in(brackets)..].strip_prefix(")")
}

// Skips an aside such as (as in § 5(a)).
fn after_nested_brackets(text: Str) -> Str? {
  var rest = try text.strip_prefix("(")
  loop {
    rest = rest[try rest.find_in(brackets)..]
    if rest.strip_prefix(")") is some(later) { return later }
    rest = try after_brackets(rest)
  }
}
