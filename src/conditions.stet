// Conditions such as "season is not Advent | Lent".
import time { Date }
import unicode
import ./calendar { Calendar }
import ./dates { Weekday }
import ./facts { Fact }
import ./names { key }
import ./observance { Occasion }
import ./source { Line }

pub type Condition { pub readonly fact: Fact, is_negated: Bool, keys: List<Text> }

// A name that the calendar lacks is refused, since it would quietly leave out part of a service.
pub fn Condition.read(written: Str, line: Line, calendar: Calendar) -> Condition {
  words = unicode.words(written)
  if words.size < 3 or key(words[1]) != "is" {
    fail line.mistake("write a condition such as season is Lent, or day is not Easter | Pentecost")
  }

  fact = Fact.named(words[0])
    else fail line.mistake("a condition is about the day, kind, season, weekday or date")
  is_negated = key(words[2]) == "not"
  listed = words[if is_negated { 3 } else { 2 }..].join(" ")
  var keys = List<Text>()
  for name in listed.split('|') {
    if not is_possible(fact, key(name), calendar) {
      fail line.mistake("there's no {fact.word} called \"{name.trim()}\"")
    }

    keys.push(key(name))
  }

  Condition { fact, is_negated, keys }
}

fn is_possible(fact: Fact, wanted: Str, calendar: Calendar) -> Bool {
  match fact {
    :day => calendar.days.any(day => key(day.subject.name) == wanted)
    :kind => calendar.days.any(day => key(day.subject.kind) == wanted)
    :season => calendar.seasons.any(season => key(season.subject) == wanted)
    :weekday => Weekday.from_name(wanted) is not none
    :date => Date.parse(wanted) is not none
    :long_date => false
  }
}

pub fn Condition.holds(self, occasion: Occasion) -> Bool {
  @fact.values(occasion).any(value => @keys.has(key(value))) != @is_negated
}
