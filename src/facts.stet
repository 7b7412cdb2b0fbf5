// The facts about a date that an order of service can use, and names that have blanks for them.
import time { Date }
import ./citations { Citation }
import ./dates
import ./names { key }
import ./observance { Occasion }
import ./source { Line }

pub table Fact | word: Str {
  day          | "day"
  kind         | "kind"
  season       | "season"
  weekday      | "weekday"
  date         | "date"
  long_date    | "long date"
}

pub fn Fact.named(word: Str) -> Fact? { Fact.all.first_where(fact => fact.word == key(word)) }

pub fn in_words(date: Date) -> Text {
  "{dates.weekday_of(date).title}, {time.month_names[date.month - 1]} {date.day}, {date.year}"
}

// A date may have no special day, and any number of seasons.
pub fn Fact.values(self, occasion: Occasion) -> List<Text> {
  match self {
    :day => if occasion.kept is some(day) { [day.name] } else { [] }
    :kind => if occasion.kept is some(day) { [day.kind] } else { [] }
    :season => occasion.seasons
    :weekday => [dates.weekday_of(occasion.date).title]
    :date => ["{occasion.date}"]
    :long_date => [in_words(occasion.date)]
  }
}

// A name such as "Collect for {day}": the words ahead of each blank, and those after the last.
pub type Pattern {
  pub readonly written: Text,
  pub readonly blanks: List<(Text, Fact)>,
  pub readonly ending: Text,
}

pub fn Pattern.read(written: Str, line: Line) -> Pattern {
  if written.is_empty() { fail line.mistake("a name is missing") }
  var blanks = List<(Text, Fact)>(), rest = written
  while rest.cut('{') is (before, some(after)) {
    (word, some(remainder)) = after.cut('}') else fail line.mistake(`a { has no } after it`)
    fact = Fact.named(word) else {
      known = Fact.all.map(each_fact => "\{{each_fact.word}}").join(", ")
      fail line.mistake("\{{word}} isn't one of {known}")
    }

    blanks.push((before, fact))
    rest = remainder
  }

  if written.count("}") > blanks.size { fail line.mistake(`a } has no { before it`) }

  Pattern { written, blanks, ending: rest }
}

// Cuts a name that was made from this pattern into a text's name and a list of its verses, if it
// ends with one. A list has to be typed in the slot, so its colon is after the last blank.
pub fn Pattern.cut_list(self, name: Str) -> (Text, Citation)? {
  if not @ending.has(':') { return none }
  (text_name, list) = name.cut_last(':')
  (text_name, try Citation.read(try list))
}

// Returns each way of filling in the blanks, so nothing if a fact has no value on this occasion.
pub fn Pattern.names(self, occasion: Occasion) -> List<Text> {
  var names: List<Text> = [""]
  for (before, fact) in @blanks {
    values = fact.values(occasion)
    names = names.flat_map(name => values.map(value => "{name}{before}{value}"))
  }

  names.map(name => "{name}{@ending}")
}
