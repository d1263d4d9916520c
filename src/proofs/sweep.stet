// What it takes for no paragraph to be lost on its way to a worker, and no find on its way back.
part of sweep

spec fn covers(
  finds: [Find],
  code: Code,
  other_codes: [CodeName],
  finder: Finder,
  passage: Passage,
) -> Bool {
  every cited in finder.wanted {
    if relies_in(code, other_codes, passage.section, passage.paragraph.text, cited) {
      any find in finds {
        find.section == passage.section.citation
          and find.cites.has(Cite { cited, line: passage.paragraph.line })
      }
    }
  }
}

spec fn notes(doubts: [Doubt], code: Code, other_codes: [CodeName], passage: Passage) -> Bool {
  if needs_checking(code, other_codes, passage.section, passage.paragraph.text) {
    doubts.has(Doubt { section: passage.section.citation, line: passage.paragraph.line })
  }
}

spec fn has_passages(passages: [Passage], section: Section) -> Bool {
  every paragraph in section.paragraphs {
    any passage in passages {
      identical(passage.section, section) and passage.paragraph == paragraph
    }
  }
}

proof fn covered_is_flagged(
  flags: [Flag],
  finds: [Find],
  passages: [Passage],
  code: Code,
  other_codes: [CodeName],
  finder: Finder,
  section: Section,
  cited: Citation,
) {
  require has_passages(passages, section), finder.wanted.has(cited)
  require every passage in passages { covers(finds, code, other_codes, finder, passage) }
  require every find in finds {
    every cite in find.cites { is_flagged(flags, find.section, cite) }
  }

  claim has_flags(flags, code, other_codes, section, cited)
}
