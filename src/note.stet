// The volunteer's note of why each text was chosen.
import ./calendar { Day }
import ./expand { Outcome, Reason }
import ./observance { Occasion }

pub fn write(title: Str, occasion: Occasion, reasons: [Reason], warnings: [Text] = []) -> Text {
  var note = "Why each text was chosen\n{title}\n\n"
  seasons = if occasion.seasons.is_empty() { "none" } else { occasion.seasons.join(", ") }
  note.add("Season: {seasons}\n")
  note.add(observance_part(occasion))
  for warning in warnings { note.add("\nWarning: {warning}\n") }
  for reason in reasons {
    margin = "    ".repeat(reason.depth)
    note.add("\n{margin}{reason.line.place}: {reason.line.seen()}\n")
    for sentence in sentences(reason.outcome, occasion) { note.add("{margin}  {sentence}.\n") }
  }

  note
}

fn observance_part(occasion: Occasion) -> Text {
  kept = occasion.kept else return "Special day: none\n"
  var part = "Special day: {ranked(kept)}\n"
  for day in occasion.days {
    if day == kept { continue }
    if day.rank.level == kept.rank.level {
      part.add("  It ties with {ranked(day)}, and was chosen by --prefer.\n")
    } else {
      part.add("  It outranks {ranked(day)}.\n")
    }
  }

  part
}

fn ranked(day: Day) -> Text { "{day.name} (rank {day.rank.level}, {day.rank.title})" }

fn sentences(outcome: Outcome, occasion: Occasion) -> List<Text> {
  match outcome {
    :used(name, source, citation, passed_over) => {
      verses = if citation is some(list) { "{list.in_words()} of " } else { "" }
      passed_over.map(candidate => candidate.excuse()) + ["Used {verses}\"{name}\", from {source}"]
    }
    :left_out(passed_over) =>
      passed_over.map(candidate => candidate.excuse()) + ["Left out, as it's optional"]
    :tested(holds, fact) => {
      verdict = if holds { "Followed" } else { "Skipped" }
      values = fact.values(occasion)
      if values.is_empty() {
        return ["{verdict}, as no {fact.word} in the calendar applies"]
      }

      ["{verdict}, as the {fact.word} is {values.join(" and ")}"]
    }
    :otherwise => ["Followed, as no condition before it held"]
    :repeated(times) => ["The refrain is written out after {times.with_noun("verse", "verses")}"]
  }
}
