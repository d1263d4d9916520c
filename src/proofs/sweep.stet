// What it takes for no paragraph to be lost on its way to a worker, and no find on its way back.
part of sweep

spec fn covers(finds: [Find], code: Code, finder: Finder, passage: Passage) -> Bool {
  every cited in finder.wanted {
    if relies_in(code, passage.section, passage.paragraph.text, cited) {
      any find in finds {
        find.section == passage.section.citation
          and find.cites.has(Cite { cited, line: passage.paragraph.line })
      }
    }
  }
}

spec fn has_passages(passages: [Passage], section: Section) -> Bool {
  every paragraph in section.paragraphs {
    any passage in passages {
      identical(passage.section, section) and passage.paragraph == paragraph
    }
  }
}
