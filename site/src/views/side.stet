// The panel beside the grid.
import widgets/tabs
import ../suggestions
import ./assumptions_form { AssumptionsForm }
import ./drops { Drops }

type Tab = assumptions | drops

pub view Side() {
  live selected = if suggestions.is_open { Tab.drops } else { Tab.assumptions }

  <aside class="panel side">
    <tabs.Tabs
      id="side"
      aria-label="Side panel"
      items={Tab.all}
      selected={@selected}
      on.select={suggestions.set_open(value == :drops)}
    >
      view label(tab) {
        match tab {
          :assumptions => "Assumptions"
          :drops => {
            "What to drop"
            if suggestions.is_current and suggestions.suggested_count > 0 {
              <span class="badge primary" aria-hidden="true">"{suggestions.suggested_count}"</span>
            }
          }
        }
      }
    </tabs.Tabs>
    <tabs.Panel id="side">
      match @selected {
        :assumptions => <AssumptionsForm/>
        :drops => <Drops/>
      }
    </tabs.Panel>
  </aside>
}
