// The title, and the things that are done to a whole plan.
import icons { Icon }
import widgets/menus
import widgets/toasts
import ../keeping
import ../rules/plan
import ../sharing
import ../workspace
import ./layout_picker { LayoutPicker }
import ./method { Method }
import ./plan_picker { PlanPicker }

fn start_over() {
  if not workspace.replace_with(plan.example()) { return }
  toasts.show(
    "This is the example again, and yours is kept in Earlier plans. {workspace.undo_promise}",
    duration: 10s,
  )
}

pub view Masthead() {
  var is_picking = false
  var is_looking_back = false
  var is_explaining = false

  <header class="masthead">
    <hgroup>
      <h1>"Staggered Trial Designer"</h1>
      <p>"Paint when each clinic adopts the new care, and see what the study could detect."</p>
    </hgroup>
    <div class="row actions">
      <button on.click={@is_picking = true}><Icon name={icons.layout_grid}/>"Layouts"</button>
      <menus.Menu>
        view label() { <Icon name={icons.share_2}/>"Share" }
        <menus.MenuItem on.click={sharing.copy_link()}>"Copy a link to this plan"</menus.MenuItem>
        <menus.MenuItem on.click={sharing.copy_paragraph()}>
          "Copy a paragraph for the protocol"
        </menus.MenuItem>
        <menus.MenuItem on.click={sharing.download_cells()}>
          "Download the cells as CSV"
        </menus.MenuItem>
      </menus.Menu>
      <button class="ghost" disabled={workspace.is_example} on.click={start_over()}>
        "Start over"
      </button>
      <button class="ghost" disabled={keeping.plans.is_empty()} on.click={@is_looking_back = true}>
        "Earlier plans"
      </button>
      <button class="ghost" on.click={@is_explaining = true}>"How it works"</button>
    </div>
  </header>
  if @is_picking { <LayoutPicker on.close={@is_picking = false}/> }
  if @is_looking_back { <PlanPicker on.close={@is_looking_back = false}/> }
  if @is_explaining { <Method on.close={@is_explaining = false}/> }
}
