// Follows each repealer to the later acts that repeal it, to show what became of the original.
import time { Date }
import ./citation { Citation }
import ./code { Code }
import ./rules { sections_of }
import ./status { Act }
import ./title { Section }

pub data Chain { original: Citation, steps: List<Step> }

// `later` repeals the section that made `repeal`, and may state that the original is revived.
pub data Step { repeal: Act, later: Act, revives: Bool }

// A step is said to revive the original exactly when its later act states that.
spec fn is_as_stated(all: [Section], original: Citation, step: Step) -> Bool {
  any act in all {
    act.citation == step.later.by
      and act.repeals.has(step.repeal.by)
      and step.revives == act.revives.has(original)
  }
}

// The chains are in the code's order, and their steps are by date.
pub fn repealed_repealers(code: Code, last_day: Date) -> List<Chain> {
  claim every chain in result {
    every step in chain.steps { is_as_stated(sections_of(code.titles), chain.original, step) }
  }

  var chains = List<Chain>()
  for title in code.titles {
    for section in title.sections {
      steps = steps_from(code, section.citation, last_day)
      if not steps.is_empty() { chains.push(Chain { original: section.citation, steps }) }
    }
  }

  chains.sort_by(chain => chain.original.sort_key())
  chains
}

fn steps_from(code: Code, original: Citation, last_day: Date) -> List<Step> {
  claim every step in result { is_as_stated(sections_of(code.titles), original, step) }

  history = code.history(original)
  var steps = List<Step>()
  for repeal in history.repeals {
    for later in code.history(repeal.by).repeals {
      if later.date <= last_day {
        steps.push(Step { repeal, later, revives: history.revivals.has(later) })
      }
    }
  }

  steps.sort_by(step => (step.later.date, step.later.by.sort_key(), step.repeal.by.sort_key()))
  steps
}
