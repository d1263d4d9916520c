// Sweeps the titles for lapsed sections, and then their text for references to those, on all cores.
import cores
import time { Date }
import ./citation { Citation }
import ./code { Code }
import ./flags { Board, Flag, Flags, flag }
import ./references { Finder, has_loose_citation }
import ./rules { has_lapsed, sections_of }
import ./title { Section }

// The lists are in the code's order.
pub data Findings {
  lapsed: List<Citation>,
  flags: List<Flag>,
  loosely_citing: List<Citation>,  // these may cite a lapsed section in a way that isn't followed
}

type Passage { section: read Section, paragraph: Str }

// Titles and sections differ greatly in length, so a worker takes a batch of paragraphs at a time.
// Several workers may then have parts of one section.
pub fn sweep(code: Code, last_day: Date, batch_size: Size = 512) -> Findings {
  spec all = sections_of(code.titles)
  require batch_size > 0

  claim if succeeds {
    every section in all {
      result.lapsed.has(section.citation) == has_lapsed(all, section, last_day)
    }
  }

  claim if succeeds {
    every section in all {
      if cites_loosely(section) { result.loosely_citing.has(section.citation) }
    }
  }

  lapsed = all_lapsed(code, last_day)
  loosely_citing = all_loosely_citing(code)
  finder = Finder.new(lapsed)
  passages = passages_of(code)
  with Flags = Board.new() {
    _ = cores.map(passages.chunks(batch_size).list(), batch => scan(finder, batch))
    Findings {
      lapsed: lapsed.sorted_by(citation => citation.sort_key()),
      flags: Flags.all().sorted_by(raised => raised.section.sort_key()),
      loosely_citing: loosely_citing.sorted_by(citation => citation.sort_key()),
    }
  }
}

fn all_lapsed(code: Code, day: Date) -> List<Citation> {
  spec all = sections_of(code.titles)
  claim every section in all {
    result.has(section.citation) == has_lapsed(all, section, day)
  }

  cores.map(code.titles, sections => lapsed_in(code, sections, day)).flatten()
}

fn lapsed_in(code: Code, sections: [Section], day: Date) -> List<Citation> {
  spec all = sections_of(code.titles)
  claim every section in all {
    result.has(section.citation)
      == (has_lapsed(all, section, day)
        and any each in sections { each.citation == section.citation })
  }

  sections
    .map(section => section.citation)
    .filter(citation => code.status_on(citation, day).has_lapsed())
}

spec fn cites_loosely(section: Section) -> Bool {
  any paragraph in section.paragraphs { has_loose_citation(paragraph) }
}

fn all_loosely_citing(code: Code) -> List<Citation> {
  claim every section in sections_of(code.titles) {
    if cites_loosely(section) { result.has(section.citation) }
  }

  cores.map(code.titles, sections => loosely_citing_in(sections)).flatten()
}

fn loosely_citing_in(sections: [Section]) -> List<Citation> {
  claim every section in sections {
    if cites_loosely(section) { result.has(section.citation) }
  }

  sections.filter_map(section => if section.paragraphs.any(text => has_loose_citation(text)) {
    section.citation
  } else {
    none
  })
}

fn passages_of(code: Code) -> List<Passage> {
  var passages = List<Passage>()
  for sections in code.titles {
    for section in sections {
      for paragraph in section.paragraphs { passages.push(Passage { section, paragraph }) }
    }
  }

  passages
}

fn scan(finder: Finder, batch: [Passage]) {
  for passage in batch {
    section = passage.section
    mentioned = finder.references_in(passage.paragraph, section.citation.title)
    cites = mentioned.filter(cited => incorporates(section, cited))
    if not cites.is_empty() { flag(section.citation, cites) }
  }
}

// A section doesn't incorporate itself, and a repealer names its target only to repeal it.
fn incorporates(section: Section, mentioned: Citation) -> Bool {
  mentioned != section.citation and not section.repeals.has(mentioned)
}
