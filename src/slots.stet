// Chooses the text for a slot.
import ./facts { Pattern }
import ./observance { Occasion }
import ./script { Library, Slot }

// A fallback such as "Collect for {day}" doesn't apply on a date that has no special day.
pub type Candidate = named(Text, made_from: Pattern) | inapplicable(written: Text)

pub fn candidates(slot: Slot, occasion: Occasion) -> List<Candidate> {
  var found = List<Candidate>()
  for fallback in slot.fallbacks {
    names = fallback.names(occasion)
    if names.is_empty() { found.push(:inapplicable(fallback.written)) }
    for name in names { found.push(:named(name, fallback)) }
  }

  found
}

// This both fills the slot and goes in the note, so the two can't disagree.
pub data Choice { passed_over: List<Candidate>, chosen: Text? }

pub fn Choice.new(options: [Candidate], library: Library) -> Choice {
  // What's chosen is supplied, and comes straight after what's passed over.
  claim result.passed_over == options.first_items(result.passed_over.size)
  claim if result.chosen is some(name) {
    library.get(name) is not none
      and options[result.passed_over.size] is :named(next, _)
      and next == name
  } else {
    result.passed_over.size == options.size
  }

  // A text that the congregation supplied is never passed over.
  claim every option in result.passed_over {
    if option is :named(name, _) { library.get(name) is none }
  }

  for at, option in options {
    if option is :named(name, _) and library.get(name) is not none {
      return Choice { passed_over: options[..at], chosen: name }
    }
  }

  Choice { passed_over: options, chosen: none }
}

// Says why a candidate was passed over.
pub fn Candidate.excuse(self) -> Text {
  match self {
    :named(name, _) => "\"{name}\" isn't supplied"
    :inapplicable(written) => "\"{written}\" doesn't apply on this date"
  }
}
