// A dialog that says how the figures are worked out, what they leave out, and which keys do what.
import widgets/dialog
import widgets/shortcuts
import ../commands
import ./dialog_heading { DialogHeading }

pub view Method(on.close) {
  <dialog.Dialog class="method" aria-label="How it works" on.close={on.close()}>
    <DialogHeading title="How it works" on.close={on.close()}/>
    <Model/>
    <h3>"Keys"</h3>
    <p>"In the grid, the arrows move, Shift and the arrows draw a stroke, and Space paints."</p>
    <shortcuts.Sheet commands={commands.all}/>
  </dialog.Dialog>
}

view Model() {
  <h3>"The model"</h3>
  <p class="formula">
    "a clinic's average = the month's effect + full effect × the clinic's fraction of it + error"
  </p>
  <p>
    "Different people are measured each month, and clinics are independent. "
    "Two people at one clinic in one month have the correlation ICC. "
    "In different months it stays at ICC, drops once to ICC × CAC, "
    "or fades by a factor of CAC for each month apart. "
    "Generalized least squares gives the variance of the estimated treatment effect, "
    "and one over that variance is the information."
  </p>
  <p>
    "Each month has an effect of its own, so there's an estimate only if some month has two measured cells with different fractions of the effect. "
    "If the effect is whole at once, that means both kinds of care."
  </p>
  <BuildUp/>
  <h3>"The shading, and what to drop"</h3>
  <p>
    "A cell's number is the percentage of the information that's lost if that cell alone goes unmeasured. "
    "Cells lean on each other, so the numbers needn't add up to 100. "
    "To suggest drops, the page removes the least informative cell, fits the model again, and repeats. "
    "That usually finds a good set, but not always the best."
  </p>
  <p>
    "A clinic counts if it's measured in some month in which another clinic is measured too. "
    "The suggestion keeps ten that count, or all of them if there are fewer, and the slider can go further."
  </p>
  <Test/>
  <h3>"What it leaves out"</h3>
  <p>
    "With either test, the correlations are taken as known. "
    "A rate is treated as an average, whose variance is the mean of p(1 − p) under the two kinds of care, which is rough for rare events. "
    "The build-up is taken as known and even, and the effect as the same everywhere. "
    "Check a final design by simulation."
  </p>
}

view BuildUp() {
  <h3>"An effect that builds up"</h3>
  <p>
    "If it takes K months to reach the full effect, a clinic in its Nth month in a row of new care has N/K of it, up to the whole. "
    "Usual care has none, and restarts the count. Nothing is counted before month 1. "
    "Your improvement, the standard error and the smallest detectable are of the full effect."
  </p>
  <p>
    "Care goes on when nobody measures it, so an unmeasured month of new care counts toward N, though it adds no data. "
    "To change an unmeasured cell's care, paint that care and then make it unmeasured again."
  </p>
  <p>
    "Most protocols fit one immediate effect. "
    "When K is above 1, the result also gives what that analysis would find on average, and its power. "
    "It usually finds too little, and can even find the wrong direction. The drops don't go by those figures."
  </p>
}

view Test() {
  <h3>"The normal approximation and the t test"</h3>
  <p>
    "The power is the chance of a significant result in the right direction. "
    "The normal approximation is optimistic when clinics are few, and the t test allows for that. "
    "Its degrees of freedom are the clinics that count less two, and never below one, so dropping cells can lower them."
  </p>
  <p class="formula">"the t test's power = the chance that a noncentral t is above c"</p>
  <p>
    "Its noncentrality is the improvement over the standard error, and c is the two-sided critical value of Student's t. "
    "The normal approximation's power is Φ(improvement / standard error − c), where c is the normal's critical value. "
    "The analysis that ignores the build-up has its own average, which may be negative, and its own standard error. "
    "The interval is ± c standard errors, and the smallest detectable is the improvement at which the power meets the target."
  </p>
}
