// Cuts a text down to the lines that a list of verses takes.
import ./citations { Selection }
import ./script { Branch, Step }
import ./source { Line }

// The lines that print words or bring in a text, in order and whatever their conditions.
spec fn lines_of(steps: [Step]) -> [Line] { steps.flat_map(step => lines_in(step)) }

spec fn lines_in(step: Step) -> [Line] {
  match step {
    :print(_, line) => [line]
    :use(slot) | :use_if_supplied(slot) | :show(slot) => [slot.line]
    :choose(branches) => branches.flat_map(branch => lines_of(branch.steps))
    :refrain(_, verses) => lines_of(verses)
    :end_paragraph | :omitted(_) => []
  }
}

// What's left out stays in its place, as `omitted`, since it may still end a paragraph.
pub fn cut(steps: [Step], selection: Selection) -> List<Step> {
  // Each line that's selected is there once, word for word and in the text's order, and no other
  // is.
  claim lines_of(result) == lines_of(steps).filter(line => selection.keeps(line))

  var kept = List<Step>()
  for step in steps { kept.append(cut_step(step, selection)) }
  kept
}

fn cut_step(step: Step, selection: Selection) -> List<Step> {
  claim lines_of(result) == lines_in(step).filter(line => selection.keeps(line))

  match step {
    :print(role, line) if not selection.keeps(line) => [:omitted(:words(role))]
    :show(slot) if not selection.keeps(slot.line) => [:omitted(:show(slot))]
    :use(slot) | :use_if_supplied(slot) if not selection.keeps(slot.line) => [:omitted(:slot)]
    :choose(branches) => [:choose(cut_branches(branches, selection))]
    :refrain(slot, verses) => {
      inside = cut(verses, selection)

      // A refrain can begin in a verse that's left out, and go on to cover one that's printed.
      is_needed = selection.keeps(slot.line) or script.may_say_something(inside)
      if is_needed and selection.scope is :with_other_lines { return [:refrain(slot, inside)] }
      [Step.omitted(:slot)] + inside + [Step.end_paragraph]
    }
    else => [step]
  }
}

fn cut_branches(branches: [Branch], selection: Selection) -> List<Branch> {
  claim result.flat_map(branch => lines_of(branch.steps))
    == branches.flat_map(branch => lines_of(branch.steps)).filter(line => selection.keeps(line))

  var kept = List<Branch>()
  for branch in branches {
    kept.push(Branch {
      line: branch.line,
      condition: branch.condition,
      steps: cut(branch.steps, selection),
      is_omitted: not selection.keeps(branch.line),
    })
  }

  kept
}

// Returns true if a list left out any of the steps.
pub fn has_omission(steps: [Step]) -> Bool {
  steps.any(step => match step {
    :omitted(_) => true
    :choose(branches) => branches.any(branch => branch.is_omitted)
    :refrain(_, verses) => has_omission(verses)
    :print(_, _) | :end_paragraph | :use(_) | :use_if_supplied(_) | :show(_) => false
  })
}
