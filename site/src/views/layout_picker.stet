// A dialog that compares the standard layouts on her own clinics, and paints the one she picks.
import widgets/dialog
import ../rules/estimate
import ../rules/layouts { Layout }
import ../rules/totals
import ../rules/wording
import ../workspace
import ./dialog_heading { DialogHeading }
import ./power_label { PowerLabel }
import ./thumbnail { Thumbnail }

pub view LayoutPicker(on.close) {
  live caveat = wording.caveat(workspace.assumed, workspace.design.clinics.size)
  live about = [
    "Each is worked out for your assumptions, with your clinics switching from the top row down.",
    " Pick one to repaint the grid.",
    @caveat.map(words => " The powers are {words}.") else "",
  ].join("")

  fn pick(layout: Layout) {
    workspace.redesign(it => it = layout.applied_to(it))
    on.close()
  }

  <dialog.Dialog class="layouts" aria-label="Standard layouts" on.close={on.close()}>
    <DialogHeading title="Standard layouts" about={@about} on.close={on.close()}/>
    <div class="choices">
      for layout in Layout.all { <Choice layout={layout} on.pick={pick(layout)}/> }
    </div>
  </dialog.Dialog>
}

view Choice(layout: Layout, on.pick) {
  live assumed = workspace.assumed
  live laid_out = layout.applied_to(workspace.design)
  live found = estimate.of(@laid_out.clinics, @assumed.alike, @assumed.build_up)

  <button class="plain choice" on.click={on.pick()}>
    <Thumbnail drawn={@laid_out}/>
    <strong>{layout.label}</strong>
    <small>{layout.description}</small>
    <span class="result">
      <PowerLabel assumed={@assumed} evidence={@found?.evidence}/>
      " with {totals.count(@laid_out.clinics).people.with_commas()} people"
    </span>
  </button>
}
