// What it takes for a phrase to account for a sign.
part of references

// Whether a list or a range was looked for after the sign that's here, or after what stands for
// one.
spec fn PhraseReader.reads_on_at(self, phrase: Phrase, mark: Int) -> Bool {
  @is_inner_number(mark) or any opening in @openings {
    is_mark_of(opening, mark) and (phrase.is_doubtful or @has_next(phrase.items, opening))
  }
}

// Whether the items have the list's next number, or the whole range, that follows a sign's number.
spec fn PhraseReader.has_next(self, items: [Item], opening: Opening) -> Bool {
  opaque

  if @sequel_of(opening) returns sequel {
    match sequel {
      :listed(number) => any item in items { item.first == number }
      :range(first, last) => any item in items { item.first == first and item.last == some(last) }
      :unclear => false
      :nothing => true
    }
  }
}

// What follows a sign's own number.
type Sequel = listed(Str) | range(first: Str, last: Str) | unclear | nothing

fn PhraseReader.sequel_of(self, opening: Opening) -> Sequel {
  first = @number_at(opening.number)
  match @next_after(joint_at(@paragraph, opening.number + first.size), is_after_title: false) {
    some(:listed(start)) => :listed(@number_at(start))
    some(:range_end(start, _)) => :range(first, @number_at(@opening_from(start)?.number else start))
    some(:unclear) => :unclear
    some(:of(_, _)) | none => :nothing
  }
}

// "§§" has two marks.
spec fn is_mark_of(opening: Opening, mark: Int) -> Bool {
  mark == opening.mark
    or (opening.sign is :plural
      and opening.mark < opening.number
      and mark == opening.mark + "§ ".size)
}

// A number that only looks like a citation of its own, as in "100 AND 101" and "of title 12".
spec fn PhraseReader.is_inner_number(self, at: Int) -> Bool {
  opaque

  @paragraph.get(at) is some('1'..='9')
    and any from in 0..=@paragraph.size { @is_joined_from(from, at) or @is_title_from(from, at) }
}

// Whether the number of any "title 12" in the source that starts here is such a number.
spec fn PhraseReader.has_inner_number(self, start: Int, source: Source) -> Bool {
  match source {
    :other_title(other) => other.start <= start or @is_inner_number(other.start)
    :title(number) => @is_inner_number(number)
    :this(_) | :other_words => true
  }
}

spec fn PhraseReader.is_joined_from(self, from: Int, at: Int) -> Bool {
  joint_at(@paragraph, from) returns _
    and joint_at(@paragraph, from).ends_with_joiner
    and joint_at(@paragraph, from).end == at
}

spec fn PhraseReader.is_title_from(self, from: Int, at: Int) -> Bool {
  text = @paragraph.slice(from, @paragraph.size) else return false
  after_word(text, "title") returns _
    and after_word(text, "title") is some(rest)
    and rest.size == @paragraph.size - at
}

// Reading more of a phrase takes back no sign, title, range, doubt or name.
spec fn PhraseReader.grows(self, before: Phrase, after: Phrase) -> Bool {
  (every mark in before.marks { after.marks.has(mark) })
    and (every title in before.titles { after.titles.has(title) })
    and (every second in before.second_ends { after.second_ends.has(second) })
    and (after.is_doubtful or not before.is_doubtful)
    and (after.is_of_other_code() == before.is_of_other_code()
      or (after.is_of_other_code() and not @other_codes.is_empty()))
}

// Reading more of a phrase loses none of its numbers and ranges, unless that puts it in doubt.
spec fn keeps_items(before: Phrase, after: Phrase) -> Bool {
  after.is_doubtful
    or (not before.is_doubtful and every item in before.items {
      any kept in after.items {
        kept.first == item.first and (item.last is none or kept.last == item.last)
      }
    })
}

proof fn still_reads_on(reader: PhraseReader, before: Phrase, after: Phrase) {
  require keeps_items(before, after)
  claim every mark in before.marks {
    if reader.reads_on_at(before, mark) { reader.reads_on_at(after, mark) }
  }
}

// Whether a phrase has been read as far as the number of this sign, which ends here.
spec fn PhraseReader.is_read_to(self, phrase: Phrase, opening: Opening, end: Int) -> Bool {
  @openings.has(opening)
    and @is_own_number_end(opening, end)
    and phrase.items.last() is some(item)
    and (item.last is not none or item.first == @number_at(opening.number))
}

// Whether a title behind a name or a comma, before the sign that's here, puts the phrase in doubt.
// It needn't if that number is a section that's been cited, as in "§ 12, § 101", or if the sign is
// the second end of a range, as in "§ 100 Through § 105".
spec fn PhraseReader.doubts_title_at(self, earlier: [Phrase], phrase: Phrase, mark: Int) -> Bool {
  @is_inner_number(mark) or any opening in @openings {
    is_mark_of(opening, mark)
      and (doubts_title(phrase, opening)
        or (opening.prefix is some(prefix) and @is_section_end(earlier, prefix.end)))
  }
}

spec fn doubts_title(phrase: Phrase, opening: Opening) -> Bool {
  if opening.prefix is some(prefix) and prefix.form is not :plain {
    phrase.is_doubtful or any second in phrase.second_ends { second.start == opening.start }
  }
}

// Whether a number ends here that has its own sign, or is the end of one of these phrases' ranges.
spec fn PhraseReader.is_section_end(self, phrases: [Phrase], end: Int) -> Bool {
  (any opening in @openings { @is_own_number_end(opening, end) })
    or any phrase in phrases { ends_range(phrase, end) }
}

spec fn PhraseReader.is_own_number_end(self, opening: Opening, end: Int) -> Bool {
  opening.sign is not :title
    and @number_at(opening.number) returns _
    and end == opening.number + @number_at(opening.number).size
}

spec fn ends_range(phrase: Phrase, end: Int) -> Bool {
  any second in phrase.second_ends { second.end == end }
}

// The same as `doubts_title_at`, for a sign that's read after a phrase's first.
spec fn PhraseReader.doubts_later_title(self, phrase: Phrase, mark: Int) -> Bool {
  @is_inner_number(mark)
    or any opening in @openings { is_mark_of(opening, mark) and doubts_title(phrase, opening) }
}

spec fn is_section(roles: Roles, end: Int) -> Bool { roles.get(end) is some(:section) }

// Each number that's newly taken for a section is the end of one of this phrase's ranges.
spec fn adds_only_range_ends(before: Roles, after: Roles, phrase: Phrase) -> Bool {
  every end: Int {
    if is_section(after, end) { is_section(before, end) or ends_range(phrase, end) }
  }
}
