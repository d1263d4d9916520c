// Sweeps the titles for lapsed sections, and then their text for references to those, on all cores.
part proofs/sweep

import cores
import time { Date }
import ./citation { Citation }
import ./code { Code }
import ./flags { Board, Cite, Find, Flag, Flags, flag, is_flagged, raised_flags }
import ./following { Reading, follow }
import ./references { CodeName, Finder, is_cited, is_passed_over, phrases_in }
import ./rules { has_lapsed, sections_of }
import ./spans { Index, holds }
import ./title { Paragraph, Section }

// The lists are in the code's order.
pub data Findings { lapsed: List<Citation>, flags: List<Flag>, doubts: List<Doubt> }

// A paragraph that may cite a lapsed section in a way that isn't followed, by its first line.
pub data Doubt { section: Citation, line: Int }

type Passage { section: read Section, paragraph: read Paragraph }

// What a worker finds in a batch of paragraphs.
data Scan { finds: List<Find>, doubts: List<Doubt> }

// Titles and sections differ greatly in length, so a worker takes a batch of paragraphs at a time.
// Several workers may then have parts of one section.
pub fn sweep(
  code: Code,
  last_day: Date,
  batch_size: Size = 512,
  other_codes: [CodeName] = [],
) -> Findings {
  spec all = sections_of(code.titles)
  require batch_size > 0

  claim if succeeds {
    every section in all {
      result.lapsed.has(section.citation) == has_lapsed(all, section, last_day)
    }
  }

  claim if succeeds {
    every section in all { has_doubts(result.doubts, code, other_codes, section) }
  }

  // Each section that relies on a lapsed one is flagged for it at each such place, and has only the
  // one flag.
  claim if succeeds { result.flags.all_distinct(raised => raised.section) }
  claim if succeeds {
    every section in all {
      every lapsed in all {
        if has_lapsed(all, lapsed, last_day) {
          has_flags(result.flags, code, other_codes, section, lapsed.citation)
        }
      }
    }
  }

  lapsed = all_lapsed(code, last_day)
  finder = Finder.new(lapsed)
  index = Index.new(lapsed)
  (flags, doubts) = scan_all(code, other_codes, finder, index, batch_size)
  Findings {
    lapsed: index.in_order(),
    flags,
    doubts: doubts.sorted_by(doubt => (doubt.section.sort_key(), doubt.line)),
  }
}

// A paragraph whose citations are all passed over relies on no section, and isn't checked by hand.
pub proof fn other_codes_list_nothing(
  code: Code,
  other_codes: [CodeName],
  section: Section,
  paragraph: Str,
  cited: Citation,
) {
  require every phrase in phrases_in(
    paragraph, section.citation.title, code.title_numbers, other_codes,
  ) {
    is_passed_over(phrase)
  }

  claim if follow(code, paragraph, section.citation.title, other_codes) returns reading {
    not relies_by(reading, section, paragraph, cited) and not reading.is_doubtful
  }
}

spec fn has_flags(
  flags: [Flag],
  code: Code,
  other_codes: [CodeName],
  section: Section,
  cited: Citation,
) -> Bool {
  opaque

  every paragraph in section.paragraphs {
    if relies_in(code, other_codes, section, paragraph.text, cited) {
      is_flagged(flags, section.citation, Cite { cited, line: paragraph.line })
    }
  }
}

// A section relies on each other one that its text cites, unless it repeals that one.
spec fn relies_in(
  code: Code,
  other_codes: [CodeName],
  section: Section,
  paragraph: Str,
  cited: Citation,
) -> Bool {
  opaque

  relies_by(follow(code, paragraph, section.citation.title, other_codes), section, paragraph, cited)
}

spec fn relies_by(reading: Reading, section: Section, paragraph: Str, cited: Citation) -> Bool {
  opaque

  cited != section.citation
    and not section.repeals.has(cited)
    and ((any span in reading.spans { holds(span, cited) })
      or is_cited(paragraph, section.citation.title, reading.skipped_marks, cited))
}

spec fn has_doubts(doubts: [Doubt], code: Code, other_codes: [CodeName], section: Section) -> Bool {
  every paragraph in section.paragraphs {
    if needs_checking(code, other_codes, section, paragraph.text) {
      doubts.has(Doubt { section: section.citation, line: paragraph.line })
    }
  }
}

spec fn needs_checking(
  code: Code,
  other_codes: [CodeName],
  section: Section,
  paragraph: Str,
) -> Bool {
  opaque

  follow(code, paragraph, section.citation.title, other_codes).is_doubtful
}

fn all_lapsed(code: Code, day: Date) -> List<Citation> {
  spec all = sections_of(code.titles)
  claim every section in all {
    result.has(section.citation) == has_lapsed(all, section, day)
  }

  cores.map(code.titles, title => lapsed_in(code, title.sections, day)).flatten()
}

fn lapsed_in(code: Code, sections: [Section], day: Date) -> List<Citation> {
  spec all = sections_of(code.titles)
  claim every section in all {
    result.has(section.citation)
      == (has_lapsed(all, section, day)
        and any each in sections { each.citation == section.citation })
  }

  sections
    .map(section => section.citation)
    .filter(citation => code.status_on(citation, day).has_lapsed())
}

fn scan_all(
  code: Code,
  other_codes: [CodeName],
  finder: Finder,
  index: Index,
  batch_size: Size,
) -> (List<Flag>, List<Doubt>) {
  require batch_size > 0
  proved require index.sections == finder.wanted
  claim result.0.all_distinct(raised => raised.section)
  claim every section in sections_of(code.titles) {
    every cited in finder.wanted { has_flags(result.0, code, other_codes, section, cited) }
  }

  claim every section in sections_of(code.titles) {
    has_doubts(result.1, code, other_codes, section)
  }

  passages = passages_of(code)
  batches = passages.chunks(batch_size).list()
  with Flags = Board.new() {
    scans = cores.map(batches, batch => scan(code, other_codes, finder, index, batch))
    found = scans.map(each => each.finds)
    doubts = scans.flat_map(each => each.doubts)
    spec finds = found.flat_map(each => each)
    prove every at, batch in batches {
      every passage in batch {
        covers(found[at], code, other_codes, finder, passage)
          and notes(scans[at].doubts, code, other_codes, passage)
      }
    }

    prove every batch in batches {
      every passage in batch { covers(finds, code, other_codes, finder, passage) }
    }

    prove every batch in batches {
      every passage in batch { notes(doubts, code, other_codes, passage) }
    }

    prove every passage in passages { covers(finds, code, other_codes, finder, passage) }
    prove every passage in passages { notes(doubts, code, other_codes, passage) }
    flags = raised_flags(found)
    prove every section in sections_of(code.titles) {
      every cited in finder.wanted { has_flags(flags, code, other_codes, section, cited) }
    } by {
      covered_is_flagged(flags, finds, passages, code, other_codes, finder, section, cited)
    }

    (flags, doubts)
  }
}

fn passages_of(code: Code) -> List<Passage> {
  claim every section in sections_of(code.titles) { has_passages(result, section) }

  var passages = List<Passage>()
  for title_at, title in code.titles {
    spec earlier = sections_of(code.titles[..title_at])

    for at, section in title.sections {
      invariant every done in earlier + title.sections[..at] { has_passages(passages, done) }

      passages.append(section.paragraphs.map(paragraph => Passage { section, paragraph }))
    }
  }

  passages
}

// Flags what it finds, and also returns that, for the board to be checked against.
fn scan(
  code: Code,
  other_codes: [CodeName],
  finder: Finder,
  index: Index,
  batch: [Passage],
) -> Scan {
  proved require index.sections == finder.wanted
  claim every passage in batch { covers(result.finds, code, other_codes, finder, passage) }
  claim every passage in batch { notes(result.doubts, code, other_codes, passage) }

  var finds = List<Find>(), doubts = List<Doubt>()
  for at, passage in batch {
    invariant every done in batch[..at] { covers(finds, code, other_codes, finder, done) }
    invariant every done in batch[..at] { notes(doubts, code, other_codes, done) }

    (section, line) = (passage.section.citation, passage.paragraph.line)
    reading = follow(code, passage.paragraph.text, section.title, other_codes)
    cites = relied_on(finder, index, passage, reading).map(cited => Cite { cited, line })
    if not cites.is_empty() {
      flag(section, cites)
      finds.push(Find { section, cites })
    }

    if reading.is_doubtful { doubts.push(Doubt { section, line }) }
  }

  Scan { finds, doubts }
}

// Returns the lapsed sections that a paragraph relies on, by its signs or by what's followed in it.
fn relied_on(finder: Finder, index: Index, passage: Passage, reading: Reading) -> Set<Citation> {
  proved require index.sections == finder.wanted
  claim every cited: Citation {
    result.has(cited)
      == (finder.wanted.has(cited)
        and relies_by(reading, passage.section, passage.paragraph.text, cited))
  }

  section = passage.section
  signed =
    finder.references_in(passage.paragraph.text, section.citation.title, reading.skipped_marks)
  var mentioned = Set.of(signed)
  for done, span in reading.spans {
    invariant every cited: Citation {
      mentioned.has(cited)
        == (signed.has(cited)
          or (finder.wanted.has(cited)
            and any each in reading.spans[..done] { holds(each, cited) }))
    }

    mentioned.extend(index.within(span))
  }

  mentioned.filter(cited => incorporates(section, cited))
}

// A section doesn't incorporate itself, and a repealer names its target only to repeal it.
fn incorporates(section: Section, mentioned: Citation) -> Bool {
  mentioned != section.citation and not section.repeals.has(mentioned)
}
