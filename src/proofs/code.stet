// What each pass of linking leaves in the histories.
part of code

spec fn has_own_histories(histories: Map<Citation, History>, all: [Section]) -> Bool {
  every section in all {
    histories.get(section.citation) == History { enacted: section.enacted, sunset: section.sunset }
  }
}

spec fn has_only(histories: Map<Citation, History>, all: [Section]) -> Bool {
  every cited, _ in histories {
    any section in all { section.citation == cited }
  }
}

spec fn has_acts(
  before: Map<Citation, History>,
  after: Map<Citation, History>,
  acts: [Section],
) -> Bool {
  every cited, was in before {
    after.get(cited) is some(now)
      and now.enacted == was.enacted
      and now.sunset == was.sunset
      and now.repeals == was.repeals + repeals_of(acts, cited)
      and now.revivals == was.revivals + revivals_of(acts, cited)
  }
}

// What `fits` comes to, for code that has the histories to look in.
spec fn agrees_with(histories: Map<Citation, History>, act: Section) -> Bool {
  opaque

  (every target in act.repeals { is_repealable(histories, act, target) })
    and every target in act.revives { is_revivable(histories, act, target) }
}

spec fn is_repealable(histories: Map<Citation, History>, act: Section, target: Citation) -> Bool {
  target != act.citation
    and histories.get(target) is some(history)
    and history.enacted <= act.enacted
}

spec fn is_revivable(histories: Map<Citation, History>, act: Section, target: Citation) -> Bool {
  histories.get(target) is some(history)
    and any repeal in history.repeals { repeal.date < act.enacted and act.repeals.has(repeal.by) }
}

proof fn agreeing_is_fitting(histories: Map<Citation, History>, all: [Section], act: Section) {
  require are_histories_of(histories, all)
  claim agrees_with(histories, act) == fits(all, act)

  prove every target in act.repeals {
    is_repealable(histories, act, target) == may_repeal(all, act, target)
  }

  prove every target in act.revives {
    is_revivable(histories, act, target) == may_revive(all, act, target)
  }
}
