// A dialog that compares the standard layouts on her own clinics, and paints the one she picks.
import icons { Icon }
import widgets/dialog
import ../rules/estimate
import ../rules/layouts { Layout }
import ../rules/power
import ../rules/totals
import ../rules/wording
import ../workspace
import ./thumbnail { Thumbnail }

pub view LayoutPicker(on.close) {
  fn pick(layout: Layout) {
    workspace.redesign(it => it = layout.applied_to(it))
    on.close()
  }

  <dialog.Dialog class="layouts" aria-label="Standard layouts" on.close={on.close()}>
    <header>
      <hgroup>
        <h2>"Standard layouts"</h2>
        <p>
          "Each is worked out for your assumptions, with your clinics switching from the top row down. "
          "Pick one to repaint the grid."
          if wording.caveat(workspace.assumed, workspace.design.clinics.size) is some(caveat) {
            " The powers are {caveat}."
          }
        </p>
      </hgroup>
      <button class="ghost icon" aria-label="Close" on.click={on.close()}>
        <Icon name={icons.x}/>
      </button>
    </header>
    <div class="choices">
      for layout in Layout.all { <Choice layout={layout} on.pick={pick(layout)}/> }
    </div>
  </dialog.Dialog>
}

view Choice(layout: Layout, on.pick) {
  live assumed = workspace.assumed
  live laid_out = layout.applied_to(workspace.design)
  live found = estimate.of(@laid_out.clinics, @assumed.alike, @assumed.build_up)

  <button class="plain choice" on.click={on.pick()}>
    <Thumbnail drawn={@laid_out}/>
    <strong>{layout.label}</strong>
    <small>{layout.description}</small>
    <span class="result">
      if @found is some(found) {
        chance = power.chance(@assumed, found.evidence)
        <b class.short={not @assumed.target.is_met_by(chance)}>
          "{wording.chance(chance, @assumed.target)} power"
        </b>
      } else {
        <b class="short">"No estimate"</b>
      }
      " with {totals.count(@laid_out.clinics).people.with_commas()} people"
    </span>
  </button>
}
