// Draws a small code at random, and writes it out in all the ways that README.md allows.
import random { Rng }
import ./references { CodeName }

// These are in the code's order. The last title has no sections, and only a slip names it.
const titles: List<Text> = ["1", "2", "12", "21"]
pub const section_count = 9

// A section's id is its position in the code.
pub data Law {
  enacted: Int,
  sunset: Int?,
  repeals: List<Int> = [],
  revives: List<Int> = [],
  paragraphs: List<Paragraph> = [],
  copies: Int = 1,  // how many times it's written out
}

pub data Paragraph {
  cites: List<Cite> = [],
  only_by_hand: List<Int> = [],  // cited so as to be checked by hand, with no flag
  nearly_cites: Int? = none,     // this comes last, since it may end the paragraph
}

// A list or a range also names a second section, of the same title.
pub data Cite { id: Int, second: Int, style: Style }

// Only a citation of the section's own title may leave the title out, or say "of this". One with a
// sign raises its flag even if it's checked by hand.
pub table Style  | naming: Naming | reach: Reach  | has_sign: Bool | is_doubtful: Bool {
  full           | :before        | :one          | true           | false
  full_in_words  | :before        | :one          | false          | false
  doubtful_full  | :before        | :one          | true           | true
  title_after    | :after         | :one          | false          | false
  doubtful_after | :after         | :one          | false          | true
  of_this        | :of_this       | :one          | false          | false
  own            | :untitled      | :one          | true           | false
  own_in_words   | :untitled      | :one          | false          | false
  doubtful_own   | :untitled      | :one          | true           | true
  after_12       | :untitled      | :one          | true           | true
  full_list      | :before        | :list         | true           | false
  list_of_title  | :after         | :plural       | false          | false
  own_list       | :untitled      | :plural       | false          | false
  full_range     | :before        | :range        | true           | false
  range_of_title | :after         | :range        | false          | false
  own_range      | :untitled      | :range        | false          | false
  hyphen_range   | :before        | :plural_range | false          | false
  other_code     | :before        | :one          | false          | false
  other_after    | :after         | :one          | false          | false
  doubtful_other | :before        | :one          | false          | true
}

pub fn Style.is_of_other_code(self) -> Bool { self is :other_code | :other_after | :doubtful_other }

// Most of these are nearly names that the other forms use, to tempt a false match.
pub const other_codes: List<CodeName> = ["U.S.C.A.", "S.C.", "VS", "Del.", "Laws of Guam"]

pub type Naming = before | after | of_this | untitled
pub type Reach = one | list | plural | range | plural_range

// A title's numbers are in order, and are parts of one another, to tempt a false match.
pub fn number(id: Int) -> Text {
  match id % 3 {
    0 => "2"
    1 => if id / 3 == 1 { "2.01" } else { "2.1" }
    else => "21"
  }
}

pub fn name(id: Int) -> Text { "{titles[id / 3]} § {number(id)}" }

pub fn draw_laws(edit rng: Rng, cites_other_codes: Bool = false) -> List<Law> {
  var laws = List<Law>()
  for _ in 0..section_count {
    enacted = 2000 + rng.below(6)
    laws.push(Law {
      enacted,
      sunset: if rng.below(3) == 0 { enacted + rng.below(5) } else { none },
    })
  }

  for id in 0..section_count {
    for other in 0..section_count {
      may_repeal = other != id and laws[other].enacted <= laws[id].enacted
      if may_repeal and rng.below(4) == 0 { laws[id].repeals.push(other) }
    }

    laws[id].paragraphs = draw_paragraphs(id, cites_other_codes, edit rng)
  }

  for id in 0..section_count {
    for other in 0..section_count {
      may_revive = laws[id].repeals.any(
        repealer => laws[repealer].enacted < laws[id].enacted and laws[repealer].repeals.has(other)
      )
      if may_revive and rng.below(2) == 0 { laws[id].revives.push(other) }
    }
  }

  laws
}

fn draw_paragraphs(id: Int, cites_other_codes: Bool, edit rng: Rng) -> List<Paragraph> {
  var paragraphs = List.filled(3, Paragraph {})
  for other in 0..section_count {
    edit paragraph = paragraphs[rng.below(3)]
    if rng.below(20) == 0 { paragraph.only_by_hand.push(other) }
    if rng.below(20) == 0 { paragraph.nearly_cites = other }
  }

  for _ in 0..rng.below(7) {
    other = if rng.below(3) == 0 { id / 3 * 3 + rng.below(3) } else { rng.below(section_count) }
    second = other / 3 * 3 + rng.below(3)
    styles = Style.all.filter(
      style => (other / 3 == id / 3 or style.naming is :before | :after)
        and (cites_other_codes or not style.is_of_other_code())
        and (not style.is_doubtful or rng.below(4) == 0)
    )
    paragraphs[rng.below(3)].cites.push(Cite {
      id: other,
      second,
      style: styles[rng.below(styles.size)],
    })
  }

  paragraphs
}

// Changes a record at random. That may be a mistake or not, which is for the model to say.
pub fn add_slip(edit laws: List<Law>, edit rng: Rng) {
  edit law = laws[rng.below(section_count)]
  target = rng.below(section_count + 1)
  match rng.below(10) {
    0..=2 => law.repeals.push_unique(target)
    3..=5 => law.revives.push_unique(target)
    6 => law.repeals.clear()
    7 | 8 => law.enacted = 2000 + rng.below(6)
    else => law.copies = 2
  }
}

// Each title is spread over two files, and the files and their sections are in any order.
pub fn draw_files(laws: [Law], edit rng: Rng) -> List<Text> {
  var files = List.filled_by(6, file => "title: {titles[file / 2]}\n")
  var ids = List.filled_by(section_count, id => id)
  rng.shuffle(edit ids)
  for id in ids {
    for _ in 0..laws[id].copies {
      file = id / 3 * 2 + rng.below(2)
      files[file].add(section_text(laws[id], id, edit rng))
    }
  }

  rng.shuffle(edit files)
  files
}

// A heading isn't scanned, so it cites a section as a decoy.
pub fn heading(id: Int) -> Text { "On {name((id + 1) % section_count)} and section 5" }

fn section_text(law: Law, id: Int, edit rng: Rng) -> Text {
  var lines: List<Text> = ["enacted: {law.enacted}-01-01\n"]
  if law.sunset is some(sunset) { lines.push("sunset: {sunset}-01-01\n") }
  for other in law.repeals { lines.push("repeals: {name(other)}\n") }
  for other in law.revives { lines.push("revives: {name(other)}\n") }

  for at, paragraph in law.paragraphs {
    lines.push("  {tag(id, at)}\n{paragraph_text(paragraph, edit rng)}")
  }

  for _ in 0..2 {
    lines.push(sentence(decoy_forms, rng.below(section_count), edit rng))
  }

  rng.shuffle(edit lines)
  "{first_line(id)}\n{lines.join("")}"
}

pub fn first_line(id: Int) -> Text { "section: {number(id)} {heading(id)}" }

// Marks a paragraph, so that the model can find it in the files.
pub fn tag(id: Int, paragraph: Int) -> Text { "[{id}:{paragraph}]" }

// In these, # stands for a title's number, @ and $ for sections', and _ for any kind of space.
const full_forms: List<Text> = [
  "#_§_@", "#§@", "#_§_@(a)(1)", "(#_§_@)", "“#_§_@”", "this—#_§_@", "#_U.S.C._§_@", "#_VSA_§@",
  "#_§_@-based rules", "#_U._S._C._§_@", "#U.S.C.§@", "counterpart_#_§_@",
]

const own_title_forms: List<Text> = ["§_@", "§@(b)", "(§_@)", "in 2020,_§_@", "A_§_@", "21,_§_@"]

const doubtful_full_forms: List<Text> = [
  "chapter_#_§_@", "(Art.#§@)", "PART_#_U.S.C._§_@", "between_#_§_@_and_5", "Between_#_U.S.C._§_@",
  "#_§_@_up_to_5", "#_§_@_or,_if_need_be,_$", "#_§_@,_as_well_as_$",
]

const other_code_forms: List<Text> = [
  "#_U.S.C.A._§_@", "#U._S._C._A.§@(a),_$", "#_S.C._@_et_seq.", "#_VS_§§_@-$", "(#_Del._sec._@)",
  "#_Laws_of_Guam_@_through_§_30", "title_#_VS_§_@", "#_S.C._§_@_THRU_#_§_30", "#_Del._@_AND_$",
]

fn forms_of(style: Style) -> List<Text> {
  match style {
    :full => full_forms
    :full_in_words => ["#_U.S.C._@", "(#_U._S._C._@(a))"]
    :doubtful_full => doubtful_full_forms
    :title_after => ["section_@_of_title_#", "§@_(on_loans)_OF_TITLE_#", "#_§_@_of_title_#"]
    :doubtful_after => ["section_@_of_title_#_of_the_Act", "chapter_@_of_title_#"]
    :of_this => ["section_@_of_this_title", "§_@(a)_of_this_Act"]
    :own => own_title_forms
    :own_in_words => ["Sec.@", "s._@", "(SECTION_@(a))"]
    :doubtful_own => ["#,_§_@", "BETWEEN_§_@", "§_@_to_and_including_5", "§_@_of_the_Act"]
    :after_12 => ["(12,§@)"]
    :full_list => ["#_§_@(a),_$", "#_U.S.C._§_@_AND_$"]
    :list_of_title => ["sections_@(a),_(b)_or_$_of_title_#", "#_§§@;_$_of_title_#"]
    :own_list => ["§§_@_and_$", "(ss.@,$)", "Secs._@_&_$"]
    :full_range => [
      "#_§_@_through_$", "#_§_@(a)–$", "#_§_@_TO_#_U.S.C._$", "#_§_@_to,_and_including,_$",
    ]
    :hyphen_range => ["#_§§_@-$", "#_U.S.C._§§@-$(a)"]
    :range_of_title => [
      "section_@_up_to_section_$_of_title_#", "s._@_of_title_#_to_s._$_of_title_#",
      "s._@_to_$,_inclusive,_of_title_#",
    ]
    :own_range => ["section_@_thru_$", "(Sec.@_-_$)"]
    :other_code => other_code_forms
    :other_after => ["§_@_of_title_#_U.S.C.A.", "§§_@_and_$_et_seq._of_#_Laws_of_Guam"]
    :doubtful_other => [
      "#_S.C._§_@_and_$_of_this_title", "#_VS_§_@_to_section_$", "#_VS_part_#_§_@",
      "#_S.C._(2018),_§_@", "U.S.C.A._§§_@,_$", "#-A_Laws_of_Guam_§_@",
    ]
  }
}

const by_hand_forms: List<Text> = [
  "#_§§_@,_5", "§§@-30", "#_section_@", "Sections_@_and_5", "(secs._@_to_5)",
  "titles_#_and_5", "(#_USC_@(a))", "sec_@", "subsection_@", "Subsections_@(a)_and_5",
  "s._@_ff.", "(ss.@-30)", "#_Del._C._@", "#_Pa._Cons._Stat._@",
]

// These are near misses, which name no section of the code.
const stray_forms: List<Text> = [
  "#_§_@0",
  "#_§_@a",
  "#_§_@.7",
  "#_§_@-1",
  "#_§_0@",
  "3#_§_@",
  "#A_§_@",
  "0#_§_@",
  "#_§\n\n  @",
  "in 2020_§_@",
  "§._@",
  "#_§_\u{200b}@",
]

const decoy_forms: List<Text> = ["#_@", "lenders._@", "the U.S._@", "section\n\n  @"]

const spaces: List<Text> = [" ", " ", "   ", "\t", "\u{a0}", "\n  ", "\r\n\t"]
const endings: List<Text> = [".\n", ", too.\n", "\n"]
const blank_lines: List<Text> = ["\n", " \n"]

fn paragraph_text(paragraph: Paragraph, edit rng: Rng) -> Text {
  var text = ""
  for cite in paragraph.cites {
    text.add(sentence(forms_of(cite.style), cite.id, edit rng).replace("$", number(cite.second)))
  }

  for other in paragraph.only_by_hand { text.add(sentence(by_hand_forms, other, edit rng)) }
  if paragraph.nearly_cites is some(other) { text.add(sentence(stray_forms, other, edit rng)) }
  text + pick(blank_lines, edit rng)
}

fn sentence(forms: [Text], id: Int, edit rng: Rng) -> Text {
  form = pick(forms, edit rng).replace("#", titles[id / 3]).replace("@", number(id))
  var text = "  See"
  for word in form.split('_') {
    text.add(pick(spaces, edit rng))
    text.add(word)
  }

  text + pick(endings, edit rng)
}

fn pick(choices: [Text], edit rng: Rng) -> Text { choices[rng.below(choices.size)] }
