// The whole code: its titles, and each section's history, which acts in any title may add to.
import ./citation { Citation }
import ./status { Act, History }
import ./title { Section }

pub type Code { pub readonly titles: List<List<Section>>, histories: Map<Citation, History> }

// Records that don't agree with the rest of the code.
pub data Conflicts { all: List<Conflict> }
pub data Conflict { section: Citation, reason: Reason }

pub type Reason =
  | duplicate
  | repeals_itself
  | repeals_missing(Citation)
  | repeals_later(Citation)
  | revives_unrepealed(Citation)

Conflict is Shown {
  fn text(self) -> Text {
    match @reason {
      :duplicate => "{@section} appears more than once"
      :repeals_itself => "{@section} repeals itself; give it a sunset instead"
      :repeals_missing(target) => "{@section} repeals {target}, which isn't in these titles"
      :repeals_later(target) => "{@section} repeals {target}, which is enacted after it"
      :revives_unrepealed(target) =>
        "{@section} revives {target}, but repeals no earlier repealer of it"
    }
  }
}

pub fn Code.link(take titles: List<List<Section>>) -> Code fails Conflicts {
  var histories = Map<Citation, History>(), conflicts = List<Conflict>()
  each_section(titles, section => {
    if histories.has(section.citation) {
      conflicts.push(Conflict { section: section.citation, reason: :duplicate })
    }

    histories[section.citation] = History { enacted: section.enacted, sunset: section.sunset }
  })

  // The other checks would go by whichever duplicate came last.
  if not conflicts.is_empty() { fail Conflicts { all: conflicts } }

  each_section(titles, section => record_acts(edit histories, section))
  each_section(titles, section => {
    for reason in conflicts_of(section, histories) {
      conflicts.push(Conflict { section: section.citation, reason })
    }
  })

  if not conflicts.is_empty() { fail Conflicts { all: conflicts } }

  Code { titles, histories }
}

// The citation has to be of one of the code's sections, as every act's is.
pub fn Code.history(self, citation: Citation) -> read History {
  @histories.get(citation) else panic("every section has a history")
}

fn each_section(titles: [List<Section>], visit: fn(Section)) {
  for sections in titles {
    for section in sections { visit(section) }
  }
}

fn act_of(section: Section) -> Act { Act { by: section.citation, date: section.enacted } }

spec fn with_act(before: History, after: History, act: Act, repeals: Bool, revives: Bool) -> Bool {
  after.enacted == before.enacted
    and after.sunset == before.sunset
    and after.repeals == (if repeals { before.repeals + [act] } else { before.repeals })
    and after.revivals == (if revives { before.revivals + [act] } else { before.revivals })
}

// A target that's missing is reported by `conflicts_of`.
fn record_acts(edit histories: Map<Citation, History>, section: Section) {
  // An act changes only the histories of the sections that it names. So one that repeals a repealer
  // leaves the original as it was, unless it states the revival.
  claim every cited, before in old histories {
    histories.get(cited) is some(after)
      and with_act(
        before,
        after,
        act_of(section),
        section.repeals.has(cited),
        section.revives.has(cited),
      )
  }

  act = act_of(section)
  for target in section.repeals {
    invariant every cited, before in old histories {
      histories.get(cited) is some(after)
        and with_act(before, after, act, section.repeals.has(cited) and not _rest.has(cited), false)
    }

    if edit histories.get(target) is some(history) { history.repeals.push(act) }
  }

  for target in section.revives {
    invariant every cited, before in old histories {
      histories.get(cited) is some(after)
        and with_act(
          before,
          after,
          act,
          section.repeals.has(cited),
          section.revives.has(cited) and not _rest.has(cited),
        )
    }

    if edit histories.get(target) is some(history) { history.revivals.push(act) }
  }
}

fn conflicts_of(section: Section, histories: Map<Citation, History>) -> List<Reason> {
  var reasons = List<Reason>()
  for target in section.repeals {
    match histories.get(target) {
      none => reasons.push(:repeals_missing(target))
      some(_) if target == section.citation => reasons.push(:repeals_itself)
      some(history) => if history.enacted > section.enacted { reasons.push(:repeals_later(target)) }
    }
  }

  for target in section.revives {
    if not (histories.get(target) is some(history) and repeals_a_repealer(section, history)) {
      reasons.push(:revives_unrepealed(target))
    }
  }

  reasons
}

fn repeals_a_repealer(section: Section, original: History) -> Bool {
  original.repeals.any(repeal => repeal.date < section.enacted and section.repeals.has(repeal.by))
}
