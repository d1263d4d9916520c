// A section's status on a date, worked out from its records and nothing else.
import time { Date }
import ./citation { Citation }

// A repeal or a revival, by the section that made it.
pub data Act { by: Citation, date: Date }

// The lists may be in any order.
pub data History {
  enacted: Date,
  sunset: Date? = none,  // the first day that it's no longer in force
  repeals: List<Act> = [],
  revivals: List<Act> = [],
}

pub type Status = not_yet_enacted | in_force | expired(Date) | repealed(Date)

pub fn Status.has_lapsed(self) -> Bool { self is :expired(_) | :repealed(_) }

// A repeal stands from its date until a later act states a revival. What becomes of the repealer
// plays no part.
pub spec fn stands(history: History, repeal: Act, day: Date) -> Bool {
  repeal.date <= day and not history.revivals.any(revival => repeal.date < revival.date <= day)
}

// Returns the date of the earliest repeal that stands on this day.
fn History.repealed_since(self, day: Date) -> Date? {
  claim (result is none) == every repeal in @repeals { not stands(self, repeal, day) }
  claim if result is some(since) {
    (any repeal in @repeals { repeal.date == since and stands(self, repeal, day) })
      and every repeal in @repeals {
        if stands(self, repeal, day) { since <= repeal.date }
      }
  }

  revived = @revivals.map(revival => revival.date).filter(date => date <= day).max()
  @repeals.map(repeal => repeal.date).filter(date => (revived else date) <= date <= day).min()
}

// A section that's both expired and repealed is named for whichever ended it first.
pub fn History.status_on(self, day: Date) -> Status {
  claim (result is :not_yet_enacted) == (day < @enacted)
  claim (result is :in_force)
    == (@enacted <= day
      and not (@sunset is some(sunset) and sunset <= day)
      and every repeal in @repeals { not stands(self, repeal, day) })

  // Nothing is said to have ended on a date that its records don't give, or that's still to come.
  claim if result is :expired(date) { @sunset == date and date <= day }
  claim if result is :repealed(date) {
    date <= day and any repeal in @repeals { repeal.date == date }
  }

  if day < @enacted { return :not_yet_enacted }

  repealed = @repealed_since(day)
  if @sunset is some(sunset) and sunset <= (repealed else day) { return :expired(sunset) }
  if repealed is some(since) { :repealed(since) } else { :in_force }
}

pub proof fn nothing_returns_without_a_revival(history: History, day: Date, later: Date) {
  require day <= later
  require every revival in history.revivals { not day < revival.date <= later }

  claim if history.status_on(day).has_lapsed() { history.status_on(later).has_lapsed() }
}

pub proof fn order_of_records_is_ignored(a: History, b: History, day: Date) {
  require a.enacted == b.enacted, a.sunset == b.sunset
  require is_permutation(a.repeals, b.repeals), is_permutation(a.revivals, b.revivals)

  claim a.status_on(day) == b.status_on(day)
}
