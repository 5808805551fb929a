// The title, and the things that are done to a whole plan.
import icons { Icon }
import ../sharing
import ./layout_picker { LayoutPicker }

pub view Masthead() {
  var is_picking = false

  <header class="masthead">
    <hgroup>
      <h1>"Staggered Trial Designer"</h1>
      <p>"Paint when each clinic adopts the new care, and see what the study could detect."</p>
    </hgroup>
    <div class="row actions">
      <button on.click={@is_picking = true}><Icon name={icons.layout_grid}/>"Layouts"</button>
      <button on.click={sharing.copy_link()}><Icon name={icons.link}/>"Copy link"</button>
    </div>
  </header>
  if @is_picking { <LayoutPicker on.close={@is_picking = false}/> }
}
