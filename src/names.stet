// Recognizes the name of another body of law, such as "U.S.C.", and the title before it.
part of references

const digits = ascii_set("0123456789")
const name_gaps = ascii_set(",( ")  // what may set a name off from a sign or a title
const capitals = ascii_set_where(c => c is 'A'..='Z')

pub type CodeName = Text
  where is_code_name(it),
    "has to start with a capital from A to Z, and have only ASCII letters, periods and spaces"

fn is_code_name(text: Str) -> Bool {
  is_capitalized(text) and text.bytes.all(byte => byte.is_letter() or byte is '.' | ' ')
}

// The name of another code before a sign, and any title straight before that name.
type OtherName { title: Prefix?, place: NamePlace }

fn other_name_before(
  paragraph: Str,
  opening: Opening,
  titles: Set<TitleNumber>,
  other_codes: [CodeName],
) -> OtherName? {
  claim if is_behind_other_code(paragraph, opening.mark, titles, other_codes)
      and opening.start == opening.mark
      and opening.sign is not :title {
    result is not none
  }

  if other_codes.is_empty() { return none }  // For speed, since this may look back a long way.
  if opening.sign is :title { return none }

  before = paragraph[..opening.start].trim_end()
  has_word = opening.start < opening.mark
  text = if has_word { without_sub(before) } else { before }
  if other_title_ending(text, titles, other_codes) is some(name) { return name }

  // With no title, only a sign or a word for one makes a number the name's.
  has_sign = opening.start < opening.number
  if has_sign and leads_back_to_name(text, titles, other_codes) {
    OtherName { title: none, place: :apart }
  } else {
    none
  }
}

// Leaves out the start of "sub-section".
fn without_sub(text: Str) -> Str {
  if ends_with_word(text, "sub-") { text[..text.size - "sub-".size].trim_end() } else { text }
}

// Finds a title and then the whole name of another code, at the end of the text. In "2A", a name of
// "A" doesn't count if the files have that title.
fn other_title_ending(text: Str, titles: Set<TitleNumber>, other_codes: [CodeName]) -> OtherName? {
  for name in other_codes {
    named = text.trim_end_chars(name_gaps)
    if before_name(named, name) is some(rest)
        and prefix_of(rest, :named) is some(title)
        and not ends_with_title_in(named, titles) {
      is_clear = named.size == text.size and is_whole_title(text, title)
      return OtherName { title, place: if is_clear { :after_title } else { :apart } }
    }
  }

  none
}

// Whether a title is well-formed, and isn't just the end of a number such as 2.5.
fn is_whole_title(text: Str, title: Prefix) -> Bool {
  is_title_number(text[title.start..title.end])
    and text[..title.start].bytes.last_items(2) is not ['0'..='9', '.' | '-']
}

// Whether the text ends with another code's name, and then any of its parts and brackets.
fn leads_back_to_name(text: Str, titles: Set<TitleNumber>, other_codes: [CodeName]) -> Bool {
  claim if other_codes.is_empty() { not result }

  var rest = text
  loop {
    rest = rest.trim_end_chars(name_gaps)
    if other_codes.any(name => ends_with_whole_name(rest, name, titles)) { return true }
    rest = before_brackets(rest) else before_part(rest) else return false
  }
}

// "S.C." isn't whole at the end of "U. S. C.", and nor is "Code" at the end of "12 Del. Code".
fn ends_with_whole_name(text: Str, name: Str, titles: Set<TitleNumber>) -> Bool {
  rest = before_name(text, name) else return false
  is_joined = text[rest.size] != ' ' and rest.bytes.last() is some(last) and last.is_letter()
  has_more_words = prefix_ending(text, titles) is some(title)
    and title.end < rest.size
    and not starts_with_joining_word(text[title.end..].trim_start())
  has_more_initials = ends_with_initial(rest) and name.get(1) is some('.')
  not (is_joined or has_more_words or has_more_initials or ends_with_title_in(text, titles))
}

fn ends_with_initial(text: Str) -> Bool { text.bytes.last_items(2) is ['A'..='Z', '.'] }

// Brackets that hold a sign, or a word for one, aren't skipped, or each in a long row of those
// would look back over all the others.
fn before_brackets(text: Str) -> Str? {
  unclosed = try text.strip_suffix(")")
  start = try unclosed.bytes.find_last_where(byte => brackets.has(byte))
  inside = try unclosed[start..].strip_prefix("(")
  has_sign = inside.contains("§") or any at in 0..inside.size {
    is_number_start(inside, at) and citing_word_ending(inside[..at].trim_end()) is not none
  }

  if has_sign { none } else { text[..start] }
}

// Skips to where a name would be in the text after an "of", as in "chapter 5 of title 12, U.S.C."
fn name_after_of(text: Str) -> Str {
  var rest = text
  while after_part(rest) is some(later) and after_word(later.trim_start(), "of") is some(whole) {
    rest = whole
  }

  if starts_with_number(rest) { rest = rest[number_end(rest, 0)..] }
  (after_word(rest, "the") else after_part(rest) else rest).trim_start_chars(name_gaps)
}

fn starts_with_act(text: Str) -> Bool {
  for word in text.words() {
    if after_word(word, "Act") is not none { return true }
    if not is_capitalized(word) or word.bytes.last() is some('.' | ',' | ';') { break }
  }

  false
}

fn ends_with_title_in(text: Str, titles: Set<TitleNumber>) -> Bool {
  number_ending(text) is some(number) and titles.has(number)
}

// Spaces don't count, in the name or in the text.
fn before_name(text: Str, name: Str) -> Str? {
  from text

  var rest = text
  for letter in reverse name.bytes {
    if letter == ' ' { continue }
    if rest.bytes.last() != letter { return none }
    rest = rest[..rest.size - 1].trim_end()
  }

  rest
}

fn after_name(text: Str, name: Str) -> Str? {
  from text

  var rest = text
  for letter in name.bytes {
    if letter == ' ' { continue }
    rest = rest.trim_start()
    if rest.get(0) != letter { return none }
    rest = rest[1..]
  }

  rest
}

// Whether the text after a name makes it a longer one, as "A." and " App." do after "U.S.C." A
// capitalized word with no period may start the next sentence, and neither "See" nor "Part 60" is
// more of a name.
fn continues_name(name: Str, rest: Str) -> Bool {
  word = rest.trim_start().cut(' ').0
  is_joined_on(rest)
    or (is_capitalized(word)
      and word != "See"
      and after_part(rest.trim_start()) is none
      and (word.has('.') or not name.trim_end().ends_with(".")))
}

fn is_joined_on(rest: Str) -> Bool {
  rest.trim_prefix(".").get(0) is some(next) and letters_and_digits.has(next)
}
