// The Staggered Trial Designer. Its rules are in rules/, and the parts of the page are in views/.
import router
import widgets/dialog
import widgets/toasts
import widgets/tooltips
import ./commands
import ./sharing
import ./views/grid { Grid }
import ./views/masthead { Masthead }
import ./views/readout { Readout }
import ./views/side { Side }
import ./views/toolbar { Toolbar }
import ./views/verdict { Verdict }
import ./views/what_if { WhatIf }

view Page() {
  task follow_links {
    restart on router.url

    await sharing.open_link()
  }

  <div class="page" on.keydown={commands.hear(event)}>
    <Masthead/>
    <main>
      <Verdict/>
      <div class="bench">
        <section class="panel board" aria-label="Design"><Toolbar/><Grid/><Readout/></section>
        <Side/>
      </div>
      <WhatIf/>
    </main>
    <dialog.ConfirmDialog/>
    <toasts.ToastList/>
    <tooltips.Tooltips/>
  </div>
}
