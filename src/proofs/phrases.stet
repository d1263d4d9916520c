// What it takes for a phrase to account for a sign.
part of references

// Whether a list or a range was looked for after the sign that's here, or after what stands for
// one.
spec fn PhraseReader.reads_on_at(self, phrase: Phrase, mark: Int) -> Bool {
  @is_inner_number(mark) or any opening in @openings {
    is_mark_of(opening, mark) and (phrase.is_doubtful or @has_next(phrase.items, opening))
  }
}

// Whether the items have the list's next number, or the whole range, that follows a sign's number.
spec fn PhraseReader.has_next(self, items: [Item], opening: Opening) -> Bool {
  opaque

  if @sequel_of(opening) returns sequel {
    match sequel {
      :listed(number) => any item in items { item.first == number }
      :range(first, last) => any item in items { item.first == first and item.last == some(last) }
      :unclear => false
      :nothing => true
    }
  }
}

// What follows a sign's own number.
type Sequel = listed(Str) | range(first: Str, last: Str) | unclear | nothing

fn PhraseReader.sequel_of(self, opening: Opening) -> Sequel {
  first = @number_at(opening.number)
  match @next_after(joint_at(@paragraph, opening.number + first.size), is_after_title: false) {
    some(:listed(start)) => :listed(@number_at(start))
    some(:range_end(start)) => :range(first, @number_at(@opening_from(start)?.number else start))
    some(:unclear) => :unclear
    some(:of(_)) | none => :nothing
  }
}

// "§§" has two marks.
spec fn is_mark_of(opening: Opening, mark: Int) -> Bool {
  mark == opening.mark
    or (opening.sign is :plural
      and opening.mark < opening.number
      and mark == opening.mark + "§ ".size)
}

// A number that only looks like a citation of its own, as in "100 AND 101" and "of title 12".
spec fn PhraseReader.is_inner_number(self, at: Int) -> Bool {
  opaque

  @paragraph.get(at) is some('1'..='9')
    and any from in 0..=@paragraph.size { @is_joined_from(from, at) or @is_title_from(from, at) }
}

spec fn PhraseReader.is_joined_from(self, from: Int, at: Int) -> Bool {
  joint_at(@paragraph, from) returns _
    and joint_at(@paragraph, from).ends_with_joiner
    and joint_at(@paragraph, from).end == at
}

spec fn PhraseReader.is_title_from(self, from: Int, at: Int) -> Bool {
  text = @paragraph.slice(from, @paragraph.size) else return false
  after_word(text, "title") returns _
    and after_word(text, "title") is some(rest)
    and rest.size == @paragraph.size - at
}

// Reading more of a phrase takes back no sign, title, doubt or name.
spec fn PhraseReader.grows(self, before: Phrase, after: Phrase) -> Bool {
  (every mark in before.marks { after.marks.has(mark) })
    and (every title in before.titles { after.titles.has(title) })
    and (after.is_doubtful or not before.is_doubtful)
    and (after.is_of_other_code() == before.is_of_other_code()
      or (after.is_of_other_code() and not @other_codes.is_empty()))
}

// Reading more of a phrase loses none of its numbers and ranges, unless that puts it in doubt.
spec fn keeps_items(before: Phrase, after: Phrase) -> Bool {
  after.is_doubtful
    or (not before.is_doubtful and every item in before.items {
      any kept in after.items {
        kept.first == item.first and (item.last is none or kept.last == item.last)
      }
    })
}

proof fn still_reads_on(reader: PhraseReader, before: Phrase, after: Phrase) {
  require keeps_items(before, after)
  claim every mark in before.marks {
    if reader.reads_on_at(before, mark) { reader.reads_on_at(after, mark) }
  }
}

// Whether a phrase has been read as far as the number of this sign, which ends here.
spec fn PhraseReader.is_read_to(self, phrase: Phrase, opening: Opening, end: Int) -> Bool {
  @openings.has(opening)
    and @number_at(opening.number) returns _
    and end == opening.number + @number_at(opening.number).size
    and phrase.items.last() is some(item)
    and (item.last is not none or item.first == @number_at(opening.number))
}
