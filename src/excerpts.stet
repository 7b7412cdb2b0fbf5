// Cuts a text down to the lines that a list of verses takes.
import ./citations { Selection }
import ./script { Branch, Step }

// What's left out stays in its place, as `omitted`, since it may still end a paragraph.
pub fn cut(steps: [Step], selection: Selection) -> List<Step> {
  var kept = List<Step>()
  for step in steps { kept.append(cut_step(step, selection)) }
  kept
}

fn cut_step(step: Step, selection: Selection) -> List<Step> {
  match step {
    :print(role, line) if not selection.keeps(line) => [:omitted(:words(role))]
    :show(slot) if not selection.keeps(slot.line) => [:omitted(:show(slot))]
    :use(slot) | :use_if_supplied(slot) if not selection.keeps(slot.line) => [:omitted(:slot)]
    :choose(branches) => [:choose(branches.map(branch => cut_branch(branch, selection)))]
    :refrain(slot, verses) => {
      inside = cut(verses, selection)

      // A refrain can begin in a verse that's left out, and go on to cover one that's printed.
      is_needed = selection.keeps(slot.line) or script.may_say_something(inside)
      if is_needed and not selection.is_alone { return [:refrain(slot, inside)] }
      [Step.omitted(:slot)] + inside + [Step.end_paragraph]
    }
    else => [step]
  }
}

fn cut_branch(branch: Branch, selection: Selection) -> Branch {
  Branch {
    line: branch.line,
    condition: branch.condition,
    steps: cut(branch.steps, selection),
    is_omitted: not selection.keeps(branch.line),
  }
}

// Returns true if a list left out any of the steps.
pub fn has_omission(steps: [Step]) -> Bool {
  steps.any(step => match step {
    :omitted(_) => true
    :choose(branches) => branches.any(branch => branch.is_omitted)
    :refrain(_, verses) => has_omission(verses)
    :print(_, _) | :end_paragraph | :use(_) | :use_if_supplied(_) | :show(_) => false
  })
}
