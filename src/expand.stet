// Writes out an order of service for one occasion.
import ./citations { Citation, Scope }
import ./excerpts
import ./facts { Fact }
import ./observance { Occasion }
import ./refrains
import ./script { Branch, Library, Omission, Role, Slot, Step, SuppliedText }
import ./slots { Candidate, Choice, Passage }
import ./source { Line, Mistake, Place }

// There's no way to put a reference in one of these: it holds only words to print.
// `is_first_verse` marks the first thing that's said under a @refrain, and `ends_refrain` the last
// that's said in each copy of a refrain. `skips` has the number of lines above each condition or
// @show that printed nothing, in the paragraph or below it. Only warnings look at those.
pub data Paragraph {
  role: Role,
  lines: List<Line>,
  is_refrain: Bool = false,
  is_first_verse: Bool = false,
  ends_refrain: Bool = false,
  skips: List<Size> = [],
}

pub type Outcome =
  | used(name: Text, source: Place, citation: Citation?, passed_over: List<Candidate>)
  | left_out(passed_over: List<Candidate>)
  | tested(holds: Bool, fact: Fact)
  | otherwise
  | repeated(times: Size)

// What came of one directive. `depth` is the number of texts that it's inside.
pub data Reason { line: Line, depth: Size, outcome: Outcome }

pub data Service {
  paragraphs: List<Paragraph> = [],
  reasons: List<Reason> = [],
  warnings: List<Text> = [],
}

type Writer {
  library: read Library,
  occasion: read Occasion,
  service: Service = Service {},
  is_in_paragraph: Bool = false,
  open_texts: List<Text> = [],
}

// Fails with a Mistake if a slot can't be filled.
pub fn write_out(order: [Step], library: Library, occasion: Occasion) -> Service {
  var writer = Writer { library, occasion }
  writer.follow(order)
  writer.service
}

fn Writer.follow(edit self, steps: [Step]) {
  for step in steps {
    match step {
      :print(role, line) => @print(role, line)
      :end_paragraph => @is_in_paragraph = false
      :use(slot) => @fill(slot, :with_other_lines)
      :use_if_supplied(slot) => @fill_if_supplied(slot)
      :show(slot) => @show(slot)
      :choose(branches) => @choose(branches)
      :refrain(slot, verses) => @write_with_refrain(slot, verses)
      :omitted(omission) => @omit(omission)
    }
  }
}

fn Writer.print(edit self, role: Role, line: Line) {
  // A line is never joined to a paragraph that has ended.
  claim if not old @is_in_paragraph {
    @service.paragraphs == old @service.paragraphs + [Paragraph { role, lines: [line] }]
  }

  if @is_in_paragraph and edit @service.paragraphs.last() is some(last) and last.role == role {
    last.lines.push(line)
  } else {
    @service.paragraphs.push(Paragraph { role, lines: [line] })
  }

  @is_in_paragraph = true
}

// What's left out parts the lines around it just as it does in the whole text.
fn Writer.omit(edit self, omission: Omission) {
  match omission {
    :words(role) if @service.paragraphs.last()?.role == role => {}
    :show(slot) if @heading_for(slot) is none => @record_skip()
    :words(_) | :show(_) | :slot => @is_in_paragraph = false
  }
}

fn Writer.record_skip(edit self) {
  if edit @service.paragraphs.last() is some(last) { last.skips.push(last.lines.size) }
}

// The number of paragraphs, and of lines in the last. Whatever is printed changes this.
fn Writer.position(self) -> (Size, Size) {
  (@service.paragraphs.size, @service.paragraphs.last()?.lines.size else 0)
}

fn Writer.explain(edit self, line: Line, take outcome: Outcome) {
  @service.reasons.push(Reason { line, depth: @open_texts.size, outcome })
}

fn Writer.choose(edit self, branches: [Branch]) {
  before = @position()
  @follow_first_that_holds(branches)
  if @position() == before { @record_skip() }
}

fn Writer.follow_first_that_holds(edit self, branches: [Branch]) {
  for branch in branches {
    if branch.condition is some(condition) {
      holds = condition.holds(@occasion)
      if not branch.is_omitted { @explain(branch.line, :tested(holds, condition.fact)) }
      if not holds { continue }
    } else if not branch.is_omitted {
      @explain(branch.line, :otherwise)
    }

    return @follow(branch.steps)
  }
}

fn Writer.heading_for(self, slot: Slot) -> Text? {
  slot.fallbacks.flat_map(fallback => fallback.names(@occasion)).first()
}

// Prints the first name that applies as a heading of its own.
fn Writer.show(edit self, slot: Slot) {
  text = @heading_for(slot) else return @record_skip()
  line = Line { place: slot.line.place, text }
  @service.paragraphs.push(Paragraph { role: :heading, lines: [line] })
  @is_in_paragraph = false
}

fn Writer.fill(edit self, slot: Slot, scope: Scope) {
  // A slot that's required never comes out empty.
  claim if succeeds { @service.paragraphs.size > old @service.paragraphs.size }

  // It ends the paragraph.
  claim if succeeds { not @is_in_paragraph }

  choice = Choice(slots.candidates(slot, @occasion), @library)
  text = choice.text(@library)
    else fail unfilled(slot, choice.passed_over.map(candidate => candidate.excuse()).join("; "))
  start = @service.paragraphs.size
  passage = @write_text(text, slot, choice, scope)

  // Going on to the next fallback would pass over a text that was supplied.
  if @service.paragraphs.size <= start {
    fail unfilled(slot, "\"{text.name}\", at {text.place}, prints nothing on this date")
  }

  if is_wordless(@service.paragraphs[start..]) and script.may_say_something(passage.steps()) {
    @warn_of_no_words(slot)
  }
}

fn unfilled(slot: Slot, why: Str) -> Mistake { slot.line.mistake("nothing fills this slot: {why}") }

fn Writer.fill_if_supplied(edit self, slot: Slot) {
  // Whatever comes of the slot, it ends the paragraph.
  claim if succeeds { not @is_in_paragraph }

  choice = Choice(slots.candidates(slot, @occasion), @library)
  if choice.text(@library) is some(text) {
    _ = @write_text(text, slot, choice, :with_other_lines)
  } else {
    @is_in_paragraph = false
    @explain(slot.line, :left_out(choice.passed_over))
  }
}

// Writes out the text that was chosen, in paragraphs of its own, and returns the part that it used.
fn Writer.write_text(
  edit self,
  text: SuppliedText,
  slot: Slot,
  choice: Choice,
  scope: Scope,
) -> Passage {
  @refuse_circle(text, slot)
  passage = Passage(text, choice.citation, slot, scope)
  @explain(slot.line, :used(text.name, text.place, choice.citation, choice.passed_over))
  @open_texts.push(text.name)
  @is_in_paragraph = false
  @follow(passage.steps())
  @is_in_paragraph = false
  _ = @open_texts.pop()
  passage
}

fn Writer.refuse_circle(self, text: SuppliedText, slot: Slot) {
  at = @open_texts.find(text.name) else return
  fail slot.line.mistake("a text uses itself: {@open_texts[at..].join(" > ")} > {text.name}")
}

fn is_wordless(paragraphs: [Paragraph]) -> Bool {
  not paragraphs.any(paragraph => paragraph.role.is_said)
}

// This isn't refused, since an instruction may be meant to take the place of the words.
fn Writer.warn_of_no_words(edit self, slot: Slot) {
  @service.warnings.push_unique(
    "{slot.line.place}: this has no words to say on this date, only headings or instructions"
  )
}

fn Writer.write_with_refrain(edit self, slot: Slot, steps: [Step]) {
  start = @service.paragraphs.size
  @fill(slot, :verses_alone)
  refrain = @service.paragraphs.split_off(start)

  // A refrain may be just an instruction, such as a silence, but a heading promises words.
  if is_wordless(refrain) and refrain.any(paragraph => paragraph.role is :heading) {
    @warn_of_no_words(slot)
  }

  @follow(steps)
  @is_in_paragraph = false
  var verses = @service.paragraphs.split_off(start)
  if edit verses.first_where(verse => verse.role.is_said) is some(first) {
    first.is_first_verse = true
  }

  repeated = refrains.repeat(refrain, verses)

  // A refrain is only left out along with its verses, as when they're optional or aren't cited.
  is_left_out = verses.is_empty() and steps.any(step => step is not :end_paragraph)
  if repeated.times == 0 and not is_left_out and not excerpts.has_omission(steps) {
    fail slot.line.mistake("this refrain has no verse to follow: put its verses before the @end")
  }

  @service.paragraphs.append(repeated.paragraphs)
  @explain(slot.line, :repeated(repeated.times))
}
