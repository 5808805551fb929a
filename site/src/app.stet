// The Staggered Trial Designer. Its rules are in rules/, and the parts of the page are in views/.
import widgets/tooltips
import ./commands
import ./views/grid { Grid }
import ./views/side { Side }
import ./views/toolbar { Toolbar }
import ./views/verdict { Verdict }

view Page() {
  <div class="page" on.keydown={commands.hear(event)}>
    <header class="masthead">
      <hgroup>
        <h1>"Staggered Trial Designer"</h1>
        <p>"Paint when each clinic adopts the new care, and see what the study could detect."</p>
      </hgroup>
    </header>
    <main>
      <Verdict/>
      <section class="panel board" aria-label="Design"><Toolbar/><Grid/></section>
      <Side/>
    </main>
    <tooltips.Tooltips/>
  </div>
}
