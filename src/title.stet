// Reads a title's file. Records start at the margin, and a section's text is indented.
import time { Date }
import unicode
import ./citation { Citation, SectionNumber, TitleNumber }

// What one file holds, which may be only part of its title.
pub data Title { file: Text, number: TitleNumber, sections: List<Section> }

pub data Section {
  citation: Citation,
  heading: Text,
  enacted: Date,
  sunset: Date?,
  repeals: Set<Citation>,
  revives: Set<Citation>,
  paragraphs: List<Paragraph>,
}

pub data Paragraph {
  line: Int,   // where it starts in its file
  text: Text,  // all on one line, and spaced by `evenly_spaced`
}

pub data Mistake { line: Int, problem: Problem }

pub table Problem | message: Str {
  no_title        | "expected a title and its number, as in `title: 12`"
  second_title    | "a file holds only one title"
  no_section      | "expected a section first, as in `section: 101 Heading`"
  unknown_record  | "expected section:, enacted:, sunset:, repeals:, revives: or indented text"
  indented_record | "a record can't be indented"
  carriage_return | "text follows a carriage return; end each line with LF or CR LF"
  bad_section     | "expected a section number, such as 101, 101a or 2000e-2"
  bad_date        | "expected a date, such as 2027-06-30"
  bad_citation    | "expected one citation, such as 12 § 101"
  second_date     | "the section already has this date"
  not_enacted     | "the section has no enacted: date"
  early_sunset    | "the section's sunset is before its enactment"
}

type Record =
  | title(TitleNumber)
  | section(number: SectionNumber, heading: Text)
  | enacted(Date)
  | sunset(Date)
  | repeals(Citation)
  | revives(Citation)

// A section whose lines are still being read.
type Draft {
  line: Int,
  citation: Citation,
  heading: Text,
  enacted: Date? = none,
  sunset: Date? = none,
  repeals: Set<Citation> = Set(),
  revives: Set<Citation> = Set(),
  paragraphs: List<Paragraph> = [],
}

type Reader { title: TitleNumber? = none, drafts: List<Draft> = [], is_in_paragraph: Bool = false }

pub fn parse_title(text: Str, file: Str = "") -> Title fails Mistake {
  var reader = Reader {}
  for index, line in text.lines() {
    reader.read(line, index + 1) catch problem { fail Mistake { line: index + 1, problem } }
  }

  number = reader.title else fail Mistake { line: 1, problem: :no_title }

  var sections = List<Section>()
  for draft in take reader.drafts { sections.push(draft.finish()) }
  Title { file, number, sections }
}

// Leaves one space between words and on each side of a section sign, so that a citation has one
// spelling however it was typed.
pub fn evenly_spaced(line: Str) -> Text { unicode.words(line.replace("§", " § ")).join(" ") }

fn Reader.read(edit self, line: Str, line_number: Int) fails Problem {
  // An editor may show this as two lines, and a record on the second would be lost.
  if line.cut('\r').1 is some(rest) and not unicode.trim(rest).is_empty() {
    fail Problem.carriage_return
  }

  content = evenly_spaced(line)
  if content.is_empty() {
    @is_in_paragraph = false
  } else if line.starts_with(" ") or line.starts_with("\t") {
    @add_text(content, line_number)
    @is_in_paragraph = true
  } else {
    @add_record(parse_record(content), line_number)
    @is_in_paragraph = false
  }
}

fn Reader.add_text(edit self, take content: Text, line: Int) fails Problem {
  // Taking a sunset for text would leave its section off the review list with no warning.
  if is_record(content) or is_nearly_record(content) { fail Problem.indented_record }
  if @title is none { fail Problem.no_title }

  edit draft = @drafts.last() else fail Problem.no_section
  if @is_in_paragraph and edit draft.paragraphs.last() is some(paragraph) {
    paragraph.text.add(" {content}")
  } else {
    draft.paragraphs.push(Paragraph { line, text: content })
  }
}

fn Reader.add_record(edit self, take record: Record, line: Int) fails Problem {
  title = @title else {
    :title(number) = record else fail Problem.no_title
    @title = number
    return
  }

  match record {
    :title(_) => fail Problem.second_title
    :section(section, heading) => {
      @drafts.push(Draft { line, citation: Citation { title, section }, heading })
    }
    :enacted(date) => set_once(edit @draft().enacted, date)
    :sunset(date) => set_once(edit @draft().sunset, date)
    :repeals(target) => @draft().repeals.add(target)
    :revives(target) => @draft().revives.add(target)
  }
}

fn Reader.draft(self) -> edit Draft fails Problem { @drafts.last() else fail Problem.no_section }

fn set_once(edit field: Date?, date: Date) fails Problem {
  if field is not none { fail Problem.second_date }
  field = date
}

fn Draft.finish(take self) -> Section fails Mistake {
  Draft { line, citation, heading, enacted: given, sunset, repeals, revives, paragraphs } =
    take self
  enacted = given else fail Mistake { line, problem: :not_enacted }
  if sunset is some(date) and date < enacted { fail Mistake { line, problem: :early_sunset } }
  Section { citation, heading, enacted, sunset, repeals, revives, paragraphs }
}

fn is_record(content: Str) -> Bool {
  _ = parse_record(content) catch _ { return false }
  true
}

// Whether this looks like a record that ends or revives a section, as "Sunset : 2027-6-30" does.
fn is_nearly_record(content: Str) -> Bool {
  (key, some(value)) = content.cut(':') else return false
  ["sunset", "repeals", "revives"].any(name => key.trim().equals_no_case_ascii(name))
    and value.trim().get(0) is some('0'..='9')
}

fn parse_record(content: Str) -> Record fails Problem {
  (key, some(rest)) = content.cut(':') else fail Problem.unknown_record
  value = rest.trim()
  match key {
    "title" => :title(TitleNumber.of(value) else fail Problem.no_title)
    "section" => {
      (number, heading) = value.cut(' ')
      :section(SectionNumber.of(number) else fail Problem.bad_section, heading else "")
    }
    "enacted" => :enacted(Date.parse(value) else fail Problem.bad_date)
    "sunset" => :sunset(Date.parse(value) else fail Problem.bad_date)
    "repeals" => :repeals(Citation.parse(value) else fail Problem.bad_citation)
    "revives" => :revives(Citation.parse(value) else fail Problem.bad_citation)
    else => fail Problem.unknown_record
  }
}
