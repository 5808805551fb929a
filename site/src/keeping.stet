// The earlier plans that are kept in this browser. A storage.slot would go on showing a plan that
// it had failed to save, so this list is only ever what was read back from the browser.
import storage
import ./rules/earlier { Earlier }
import ./rules/plan { Plan }

const key = "earlier-plans"

var kept = stored()
pub live plans = @kept.plans

live other_tabs = storage.watch(key, on.outside_change: @kept = stored())

fn stored() -> Earlier { earlier.from_text(Storage.get(:local, key) else "") }

pub fn keep(replaced: Plan) {
  var latest = stored()
  latest.keep(replaced)
  _ = Storage.set(:local, key, latest.text())
  @kept = stored()
}
