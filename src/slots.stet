// Chooses the text for a slot, and the part of it to print.
import ./citations { Citation, Scope }
import ./excerpts
import ./facts { Pattern }
import ./observance { Occasion }
import ./script { Library, Slot, Step, SuppliedText }

// A fallback such as "Collect for {day}" doesn't apply on a date that has no special day.
pub type Candidate = named(Text, made_from: Pattern) | inapplicable(written: Text)

pub fn candidates(slot: Slot, occasion: Occasion) -> List<Candidate> {
  var found = List<Candidate>()
  for fallback in slot.fallbacks {
    names = fallback.names(occasion)
    if names.is_empty() { found.push(:inapplicable(fallback.written)) }
    for name in names { found.push(:named(name, fallback)) }
  }

  found
}

// This both fills the slot and goes in the note, so the two can't disagree.
pub data Choice { passed_over: List<Candidate>, chosen: Text?, citation: Citation? = none }

pub fn Choice.new(options: [Candidate], library: Library) -> Choice {
  // What's chosen is supplied, and comes straight after what's passed over.
  claim result.passed_over == options.first_items(result.passed_over.size)
  claim if result.chosen is some(name) {
    library.get(name) is not none
      and options[result.passed_over.size] is :named(next, pattern)
      and if result.citation is some(citation) {
        library.get(next) is none and pattern.cut_list(next) == (name, citation)
      } else {
        next == name
      }
  } else {
    result.passed_over.size == options.size
  }

  // A text that the congregation supplied is never passed over.
  claim every option in result.passed_over {
    if option is :named(name, pattern) {
      library.get(name) is none
        and if pattern.cut_list(name) is some((cited, _)) { library.get(cited) is none }
    }
  }

  for at, option in options {
    :named(name, pattern) = option else continue
    if library.get(name) is not none { return Choice { passed_over: options[..at], chosen: name } }
    if pattern.cut_list(name) is some((cited, citation)) and library.get(cited) is not none {
      return Choice { passed_over: options[..at], chosen: cited, citation }
    }
  }

  Choice { passed_over: options, chosen: none }
}

pub fn Choice.text(self, library: Library) -> read SuppliedText? {
  library.get(try @chosen) else panic("a chosen text is supplied")
}

// Says why a candidate was passed over.
pub fn Candidate.excuse(self) -> Text {
  match self {
    :named(name, _) => "\"{name}\" isn't supplied"
    :inapplicable(written) => "\"{written}\" doesn't apply on this date"
  }
}

// The text that fills a slot, cut down to any verses that the slot cites.
pub type Passage { text: read SuppliedText, excerpt: List<Step>? }

// Fails with a Mistake unless the text has all that's cited.
pub fn Passage.new(text: SuppliedText, citation: Citation?, slot: Slot, scope: Scope) -> Passage {
  excerpt = citation.map(list => excerpts.cut(text.steps, list.select(text, slot.line, scope)))
  Passage { text, excerpt }
}

pub fn Passage.steps(self) -> [Step] {
  if @excerpt is some(cited) { cited } else { @text.steps }
}
