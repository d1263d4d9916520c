// The whole code: its titles, and each section's history, which acts in any title may add to.
part proofs/code

import time { Date }
import ./citation { Citation, TitleNumber, has_disputed_order }
import ./rules {
  fits, has_lapsed, is_repealed, is_revived, is_history_of, is_sound, may_repeal, may_revive,
  repeals_of, revivals_of, sections_of,
}
import ./status { Act, History, Status, order_of_records_is_ignored, stands }
import ./title { Section, Title }

pub type Code {
  pub readonly titles: List<Title>,
  pub readonly title_numbers: Set<TitleNumber>,
  pub readonly disputed_titles: Set<TitleNumber>,  // those that codes would order differently
  histories: Map<Citation, History>,
}
  claim every title in @titles { @title_numbers.has(title.number) }
  claim every section in sections_of(@titles) {
    if has_disputed_order(section.citation.section) { @disputed_titles.has(section.citation.title) }
  }
  claim is_sound(sections_of(@titles))
  // Every act in every title is in the history of each section that it names, and nothing else is.
  claim are_histories_of(@histories, sections_of(@titles))

spec fn are_histories_of(histories: Map<Citation, History>, all: [Section]) -> Bool {
  has_only(histories, all) and every section in all {
    histories.get(section.citation) is some(history) and is_history_of(all, section, history)
  }
}

// Records that don't agree with the rest of the code.
pub data Conflicts { all: List<Conflict> }
pub data Conflict { section: Citation, reason: Reason }

pub type Reason =
  | duplicate
  | repeals_itself
  | repeals_missing(Citation)
  | repeals_later(Citation)
  | revives_unrepealed(Citation)

Conflict is Shown {
  fn text(self) -> Text {
    match @reason {
      :duplicate => "{@section} appears more than once"
      :repeals_itself => "{@section} repeals itself; give it a sunset instead"
      :repeals_missing(target) => "{@section} repeals {target}, which isn't in these titles"
      :repeals_later(target) => "{@section} repeals {target}, which is enacted after it"
      :revives_unrepealed(target) =>
        "{@section} revives {target}, but repeals no earlier repealer of it"
    }
  }
}

pub fn Code.link(take titles: List<Title>) -> Code fails Conflicts {
  // A code is refused exactly when its records don't make sense, and never without a reason.
  claim succeeds == is_sound(sections_of(titles))
  claim if fails Conflicts(conflicts) { not conflicts.all.is_empty() }
  claim if succeeds { identical(result.titles, titles) }

  var histories = own_histories(titles)
  record_all_acts(edit histories, titles)

  spec all = sections_of(titles)
  prove every act in all { agrees_with(histories, act) == fits(all, act) } by {
    agreeing_is_fitting(histories, all, act)
  }

  conflicts = misfits(titles, histories)
  if not conflicts.is_empty() { fail Conflicts { all: conflicts } }

  title_numbers = Set.of(titles.map(title => title.number))
  Code { titles, title_numbers, disputed_titles: disputed_titles(histories), histories }
}

fn disputed_titles(histories: Map<Citation, History>) -> Set<TitleNumber> {
  claim every cited, _ in histories {
    if has_disputed_order(cited.section) { result.has(cited.title) }
  }

  var titles = Set<TitleNumber>()
  for cited, _ in histories {
    if has_disputed_order(cited.section) { titles.add(cited.title) }
  }

  titles
}

pub fn Code.has(self, citation: Citation) -> Bool {
  claim result == any section in sections_of(@titles) { section.citation == citation }

  @histories.has(citation)
}

// The citation has to be of one of the code's sections, as every act's is.
pub fn Code.history(self, citation: Citation) -> read History {
  spec all = sections_of(@titles)
  claim result.repeals == repeals_of(all, citation)
    and result.revivals == revivals_of(all, citation)

  @histories.get(citation) else panic("every section has a history")
}

// Every status in the list comes from here.
pub fn Code.status_on(self, citation: Citation, day: Date) -> Status {
  spec all = sections_of(@titles)
  claim every section in all {
    if section.citation == citation {
      (result is :not_yet_enacted) == (day < section.enacted)
        and result.has_lapsed() == has_lapsed(all, section, day)
    }
  }

  history = @history(citation)
  prove every section in all {
    if section.citation == citation {
      is_repealed(all, citation, day)
        == any repeal in history.repeals { stands(history, repeal, day) }
    }
  } by {
    repealed_as_its_history_says(all, section, history, day)
  }

  history.status_on(day)
}

// Nothing but a stated revival brings a repealed section back, whatever else is in the code, such
// as a repeal of its repealer.
pub proof fn stays_repealed_unless_revived(code: Code, original: Citation, day: Date) {
  spec all = sections_of(code.titles)

  require any repealer in all { repealer.repeals.has(original) and repealer.enacted <= day }
  require every act in all { not (act.revives.has(original) and act.enacted <= day) }

  claim code.status_on(original, day) is :repealed(_) | :expired(_)
}

// The same sections have the same statuses, however they're ordered and spread over files.
pub proof fn order_of_sections_is_ignored(a: Code, b: Code, day: Date) {
  require is_permutation(sections_of(a.titles), sections_of(b.titles))

  claim every section in sections_of(a.titles) {
    a.status_on(section.citation, day) == b.status_on(section.citation, day)
  } by {
    status_ignores_order(a, b, section, day)
  }
}

// Starts each section's history with its own dates. It fails if there are duplicates, since the
// other checks would go by whichever came last.
fn own_histories(titles: [Title]) -> Map<Citation, History> fails Conflicts {
  claim if fails Conflicts(found) { not found.all.is_empty() }
  claim succeeds == sections_of(titles).all_distinct(section => section.citation)
  claim if succeeds {
    has_own_histories(result, sections_of(titles)) and has_only(result, sections_of(titles))
  }

  var histories = Map<Citation, History>(), conflicts = List<Conflict>()
  for title_at, title in titles {
    spec earlier = sections_of(titles[..title_at])

    invariant conflicts.is_empty() == earlier.all_distinct(section => section.citation)
    invariant if conflicts.is_empty() { has_own_histories(histories, earlier) }

    for at, section in title.sections {
      spec done = earlier + title.sections[..at]

      invariant has_only(histories, done)
      invariant every each in done { histories.has(each.citation) }
      invariant conflicts.is_empty() == done.all_distinct(each => each.citation)
      invariant if conflicts.is_empty() { has_own_histories(histories, done) }

      if histories.has(section.citation) {
        conflicts.push(Conflict { section: section.citation, reason: :duplicate })
      }

      histories[section.citation] = History { enacted: section.enacted, sunset: section.sunset }
    }
  }

  if not conflicts.is_empty() { fail Conflicts { all: conflicts } }

  histories
}

fn record_all_acts(edit histories: Map<Citation, History>, titles: [Title]) {
  claim every cited, _ in histories { (old histories).has(cited) }
  claim has_acts(old histories, histories, sections_of(titles))

  for title_at, title in titles {
    invariant has_acts(old histories, histories, sections_of(titles[..title_at]))

    for at, section in title.sections {
      invariant has_acts(
        old histories,
        histories,
        sections_of(titles[..title_at]) + title.sections[..at],
      )

      record_acts(edit histories, section)
    }
  }
}

fn act_of(section: Section) -> Act { Act { by: section.citation, date: section.enacted } }

spec fn with_act(before: History, after: History, act: Act, repeals: Bool, revives: Bool) -> Bool {
  after.enacted == before.enacted
    and after.sunset == before.sunset
    and after.repeals == (if repeals { before.repeals + [act] } else { before.repeals })
    and after.revivals == (if revives { before.revivals + [act] } else { before.revivals })
}

// A target that's missing is reported by `conflicts_of`.
fn record_acts(edit histories: Map<Citation, History>, section: Section) {
  // An act changes only the histories of the sections that it names. So one that repeals a repealer
  // leaves the original as it was, unless it states the revival.
  claim every cited, before in old histories {
    histories.get(cited) is some(after)
      and with_act(
        before,
        after,
        act_of(section),
        section.repeals.has(cited),
        section.revives.has(cited),
      )
  }

  act = act_of(section)
  for target in section.repeals {
    invariant every cited, before in old histories {
      histories.get(cited) is some(after)
        and with_act(before, after, act, section.repeals.has(cited) and not _rest.has(cited), false)
    }

    if edit histories.get(target) is some(history) { history.repeals.push(act) }
  }

  for target in section.revives {
    invariant every cited, before in old histories {
      histories.get(cited) is some(after)
        and with_act(
          before,
          after,
          act,
          section.repeals.has(cited),
          section.revives.has(cited) and not _rest.has(cited),
        )
    }

    if edit histories.get(target) is some(history) { history.revivals.push(act) }
  }
}

fn misfits(titles: [Title], histories: Map<Citation, History>) -> List<Conflict> {
  claim result.is_empty() == every act in sections_of(titles) { agrees_with(histories, act) }

  var conflicts = List<Conflict>()
  for title in titles {
    spec had_none = conflicts.is_empty()
    for at, section in title.sections {
      invariant conflicts.is_empty()
        == (had_none and every act in title.sections[..at] { agrees_with(histories, act) })

      reasons = conflicts_of(section, histories)
      conflicts.append(reasons.map(reason => Conflict { section: section.citation, reason }))
    }
  }

  conflicts
}

fn conflicts_of(section: Section, histories: Map<Citation, History>) -> List<Reason> {
  claim result.is_empty() == agrees_with(histories, section)

  var reasons = List<Reason>()
  for target in section.repeals {
    invariant reasons.is_empty() == every each in section.repeals {
      _rest.has(each) or is_repealable(histories, section, each)
    }

    match histories.get(target) {
      none => reasons.push(:repeals_missing(target))
      some(_) if target == section.citation => reasons.push(:repeals_itself)
      some(history) => if history.enacted > section.enacted { reasons.push(:repeals_later(target)) }
    }
  }

  spec repeals_agree = reasons.is_empty()
  for target in section.revives {
    invariant reasons.is_empty()
      == (repeals_agree and every each in section.revives {
        _rest.has(each) or is_revivable(histories, section, each)
      })

    if not (histories.get(target) is some(history) and repeals_a_repealer(section, history)) {
      reasons.push(:revives_unrepealed(target))
    }
  }

  reasons
}

fn repeals_a_repealer(section: Section, original: History) -> Bool {
  original.repeals.any(repeal => repeal.date < section.enacted and section.repeals.has(repeal.by))
}
