// The plans that have been replaced, newest first.
import json
import ./plan { Plan, example }

pub const max_kept = 5

pub type Earlier { pub readonly plans: List<Plan> }
  claim @plans.size <= 5 and not @plans.has(example())
  claim every later in 0..@plans.size {
    every sooner in 0..later { @plans[sooner] != @plans[later] }
  }

pub fn Earlier.new() -> Earlier {
  claim result.plans.is_empty()

  Earlier { plans: [] }
}

// Whether putting `next` in place of `current` would lose any of her work.
pub fn is_lost(current: Plan, next: Plan) -> Bool { current != next and current != example() }

pub fn Earlier.keep(edit self, replaced: Plan) {
  spec others = (old @plans).filter(kept => kept != replaced)
  claim if replaced == example() { identical(self, old self) }
  claim if replaced != example() {
    identical(@plans, [replaced] + others[..min(others.size, 4)])
  }

  // The harm would be to lose a plan early. Only the fifth can go, and only for one that's new.
  claim every at, kept in old @plans {
    @plans.has(kept) or (at == 4 and not (old @plans).has(replaced))
  }

  if replaced == example() { return }
  @plans.retain(kept => kept != replaced)
  @plans.insert(0, replaced)
  if @plans.size > max_kept { @plans.truncate(max_kept) }
}

// Each plan has a line of its own, so that damage to one can't stop the others from being read.
pub fn Earlier.text(self) -> Text { @plans.map(kept => json.encode(kept)).join("\n") }

pub fn from_text(text: Str) -> Earlier {
  var found = Earlier()
  for line in reverse text.lines() {
    if json.try_decode<Plan>(line) is some(kept) { found.keep(kept) }
  }

  found
}
