// Decides which special day is kept on a date.
import time { Date }
import ./calendar { Calendar, Day }
import ./names { key }

// These days share the highest rank.
pub data Tie { days: List<Day> }

// The volunteer preferred a day that isn't among the date's highest.
pub data NotEligible { name: Text }

fn highest(days: [Day]) -> List<Day> {
  top = days.min_by(day => day.rank.level) else return []
  days.filter(day => day.rank.level == top.rank.level)
}

spec fn is_unbeaten(day: Day, days: [Day]) -> Bool {
  not any other in days { other.rank.level < day.rank.level }
}

spec fn has_tie(days: [Day]) -> Bool {
  any first in days {
    is_unbeaten(first, days) and days.count(day => day.rank.level == first.rank.level) > 1
  }
}

fn choose(days: [Day], preferred: Str?) -> Day? {
  // No day is kept in place of a higher one, and none is overlooked.
  claim if succeeds {
    if result is some(kept) { days.has(kept) and is_unbeaten(kept, days) } else { days.is_empty() }
  }

  // A tie is always reported, unless the volunteer has settled it. Nothing else is refused.
  claim if preferred is none { fails == has_tie(days) }
  claim if preferred is some(name) {
    succeeds == days.any(day => is_unbeaten(day, days) and key(day.name) == key(name))
  }

  claim if succeeds and preferred is some(name) {
    result is some(kept) and key(kept.name) == key(name)
  }

  best = highest(days)
  if preferred is some(name) {
    return best.first_where(day => key(day.name) == key(name)) else fail NotEligible { name }
  }

  if best.size > 1 { fail Tie { days: best } }

  best.first()
}

// All that an order of service can ask about a date. `days` includes the one that's kept.
pub data Occasion { date: Date, seasons: List<Text>, days: List<Day>, kept: Day? }

pub fn decide(calendar: Calendar, date: Date, preferred: Str? = none) -> Occasion {
  // Every day of the calendar that falls on the date is weighed, and the one that's kept is among
  // them.
  claim if succeeds {
    every day: Day { result.days.has(day) == calendar.has_on(day, date) }
  }

  claim if succeeds and result.kept is some(kept) { calendar.has_on(kept, date) }

  // Any other day is outranked, or else it lost a tie to the day that the volunteer named.
  claim if succeeds {
    every other: Day {
      if calendar.has_on(other, date) and result.kept != other {
        result.kept is some(kept)
          and (kept.rank.level < other.rank.level
            or (kept.rank.level == other.rank.level
              and preferred is some(name)
              and key(name) == key(kept.name)))
      }
    }
  }

  claim if preferred is none { fails == has_tie(calendar.days_on(date)) }

  days = calendar.days_on(date)
  kept = choose(days, preferred)
  Occasion { date, seasons: calendar.seasons_on(date), days, kept }
}
