// What each pass of linking leaves in the histories.
part of code

spec fn has_own_histories(histories: Map<Citation, History>, all: [Section]) -> Bool {
  every section in all {
    histories.get(section.citation) == History { enacted: section.enacted, sunset: section.sunset }
  }
}

spec fn has_only(histories: Map<Citation, History>, all: [Section]) -> Bool {
  every cited, _ in histories {
    any section in all { section.citation == cited }
  }
}

spec fn has_acts(
  before: Map<Citation, History>,
  after: Map<Citation, History>,
  acts: [Section],
) -> Bool {
  every cited, was in before {
    after.get(cited) is some(now)
      and now.enacted == was.enacted
      and now.sunset == was.sunset
      and now.repeals == was.repeals + repeals_of(acts, cited)
      and now.revivals == was.revivals + revivals_of(acts, cited)
  }
}

// What `fits` comes to, for code that has the histories to look in.
spec fn agrees_with(histories: Map<Citation, History>, act: Section) -> Bool {
  opaque

  (every target in act.repeals { is_repealable(histories, act, target) })
    and every target in act.revives { is_revivable(histories, act, target) }
}

spec fn is_repealable(histories: Map<Citation, History>, act: Section, target: Citation) -> Bool {
  target != act.citation
    and histories.get(target) is some(history)
    and history.enacted <= act.enacted
}

spec fn is_revivable(histories: Map<Citation, History>, act: Section, target: Citation) -> Bool {
  histories.get(target) is some(history)
    and any repeal in history.repeals { repeal.date < act.enacted and act.repeals.has(repeal.by) }
}

proof fn agreeing_is_fitting(histories: Map<Citation, History>, all: [Section], act: Section) {
  require are_histories_of(histories, all)
  claim agrees_with(histories, act) == fits(all, act)

  prove every target in act.revives {
    is_revivable(histories, act, target) == may_revive(all, act, target)
  }
}

proof fn repealed_as_its_history_says(
  all: [Section],
  section: Section,
  history: History,
  day: Date,
) {
  require is_history_of(all, section, history)
  claim is_repealed(all, section.citation, day)
    == any repeal in history.repeals { stands(history, repeal, day) }

  prove every repealer in all {
    stands(history, Act { by: repealer.citation, date: repealer.enacted }, day)
      == (repealer.enacted <= day and not is_revived(all, section.citation, repealer, day))
  }
}

proof fn acts_are_only_reordered(a: [Section], b: [Section], cited: Citation) {
  require is_permutation(a, b)
  claim is_permutation(repeals_of(a, cited), repeals_of(b, cited))
  claim is_permutation(revivals_of(a, cited), revivals_of(b, cited))
}

proof fn status_ignores_order(a: Code, b: Code, section: Section, day: Date) {
  require is_permutation(sections_of(a.titles), sections_of(b.titles))
  require a.histories.get(section.citation) is some(history)
    and is_history_of(sections_of(a.titles), section, history)
  require b.histories.get(section.citation) is some(history)
    and is_history_of(sections_of(b.titles), section, history)
  claim a.status_on(section.citation, day) == b.status_on(section.citation, day)

  acts_are_only_reordered(sections_of(a.titles), sections_of(b.titles), section.citation)
  order_of_records_is_ignored(a.history(section.citation), b.history(section.citation), day)
}
