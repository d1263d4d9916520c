// The rules that claims are about, stated from the sections' own records. None of this is built,
// and none of it calls the code that it judges.
import time { Date }
import ./citation { Citation }
import ./status { Act, History }
import ./title { Section, Title }

pub spec fn sections_of(titles: [Title]) -> [Section] { titles.flat_map(title => title.sections) }

pub spec fn repeals_of(all: [Section], cited: Citation) -> [Act] {
  all.filter(act => act.repeals.has(cited)).map(act => Act { by: act.citation, date: act.enacted })
}

pub spec fn revivals_of(all: [Section], cited: Citation) -> [Act] {
  all.filter(act => act.revives.has(cited)).map(act => Act { by: act.citation, date: act.enacted })
}

// A history has its section's own dates, and every act that names the section, and no others.
pub spec fn is_history_of(all: [Section], section: Section, history: History) -> Bool {
  history.enacted == section.enacted
    and history.sunset == section.sunset
    and history.repeals == repeals_of(all, section.citation)
    and history.revivals == revivals_of(all, section.citation)
}

// The records make sense: no section appears twice, and each one's repeals and revivals fit.
pub spec fn is_sound(all: [Section]) -> Bool {
  all.all_distinct(section => section.citation) and every act in all { fits(all, act) }
}

pub spec fn fits(all: [Section], act: Section) -> Bool {
  (every target in act.repeals { may_repeal(all, act, target) })
    and every target in act.revives { may_revive(all, act, target) }
}

pub spec fn may_repeal(all: [Section], act: Section, target: Citation) -> Bool {
  target != act.citation and any section in all {
    section.citation == target and section.enacted <= act.enacted
  }
}

pub spec fn may_revive(all: [Section], act: Section, target: Citation) -> Bool {
  (any section in all { section.citation == target }) and any repealer in all {
    repealer.repeals.has(target)
      and repealer.enacted < act.enacted
      and act.repeals.has(repealer.citation)
  }
}

// Whether any act after this repealer, and by this day, states that the original is revived. What
// becomes of the repealer itself plays no part.
pub spec fn is_revived(all: [Section], original: Citation, repealer: Section, day: Date) -> Bool {
  any act in all {
    act.revives.has(original) and repealer.enacted < act.enacted <= day
  }
}

pub spec fn is_repealed(all: [Section], original: Citation, day: Date) -> Bool {
  any repealer in all {
    repealer.repeals.has(original)
      and repealer.enacted <= day
      and not is_revived(all, original, repealer, day)
  }
}

pub spec fn has_lapsed(all: [Section], section: Section, day: Date) -> Bool {
  section.enacted <= day
    and ((section.sunset is some(sunset) and sunset <= day)
      or is_repealed(all, section.citation, day))
}
