// The earlier plans that are kept in this browser. A storage.slot would go on showing a plan that
// it had failed to save, so this list is only ever what was read back from the browser.
import storage
import ./rules/earlier { Earlier }
import ./rules/plan { Plan }

const key = "earlier-plans"
const trial_key = "trial-of-room"

var kept = stored()
pub live plans = @kept.plans

live other_tabs = storage.watch(key, on.outside_change: @kept = stored())

fn stored() -> Earlier { earlier.from_text(Storage.get(:local, key) else "") }

// Returns false if the browser wouldn't store it.
pub fn keep(replaced: Plan) -> Bool {
  var latest = stored()
  latest.keep(replaced)
  _ = Storage.set(:local, key, latest.text())
  @kept = stored()
  @plans.first() == replaced
}

// Whether `keep` would succeed now. A browser only tells by trying, so this stores as much as the
// list would grow by under another key, and takes it out again.
pub fn has_room_for(replaced: Plan) -> Bool {
  var latest = stored()
  if latest.plans.first() == replaced { return true }
  before = latest.text().size
  latest.keep(replaced)
  has_room = Storage.set(:local, trial_key, " ".repeat(max(latest.text().size - before, 0)))
  _ = Storage.set(:local, trial_key, none)
  has_room
}
