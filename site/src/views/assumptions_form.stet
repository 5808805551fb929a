// The fields for the outcome, the likeness of people at one clinic, and the test.
import ../rules/assumptions { Distribution, Outcome, Significance, Target }
import ../rules/exposure { max_build_up }
import ../rules/likeness { Fading }
import ../workspace { assume, redesign, slide }
import ./fields {
  AmountField, CarryoverField, CommonSizeField, CountField, IccField, PercentField, UpTo,
}
import ./slider { Slider }

pub view AssumptionsForm() {
  <div class="assumptions">
    <Improvement/>
    <GroupSize/>
    <Likeness/>
    <Test/>
  </div>
}

view Improvement() {
  live assumed = workspace.assumed

  <fieldset>
    <legend>"The improvement to detect"</legend>
    <div class="segmented" role="group" aria-label="Outcome">
      for outcome in Outcome.all {
        <button
          aria-pressed={@assumed.outcome == outcome}
          on.click={assume(it => it.outcome = outcome)}
        >
          {outcome.label}
        </button>
      }
    </div>
    <div class="pair">
      if @assumed.outcome == :rate {
        <label>
          "With usual care (%)"
          <PercentField
            entered={@assumed.usual_rate}
            on.enter={assume(it => it.usual_rate = value)}
          />
        </label>
        <label>
          "With new care (%)"
          <PercentField entered={@assumed.new_rate} on.enter={assume(it => it.new_rate = value)}/>
        </label>
      } else {
        <label>
          "Difference in means"
          <AmountField
            entered={@assumed.difference}
            on.enter={assume(it => it.difference = value)}
          />
        </label>
        <label>
          "Standard deviation"
          <AmountField entered={@assumed.deviation} on.enter={assume(it => it.deviation = value)}/>
        </label>
      }
    </div>
    <BuildUp/>
  </fieldset>
}

view BuildUp() {
  <div class="dial">
    <label class="alone" for="build-up">"Months to full effect"</label>
    <CountField
      id="build-up"
      entered={UpTo<max_build_up>(workspace.assumed.build_up)}
      on.enter={assume(it => it.build_up = value)}
    />
  </div>
}

view GroupSize() {
  <div class="dial">
    <label for="common-size"><strong>"Group size"</strong>"People a month at every clinic"</label>
    <CommonSizeField
      id="common-size"
      placeholder="varies"
      entered={workspace.design.common_size()}
      on.enter={redesign(it => it.resize_all(value))}
    />
  </div>
}

view Likeness() {
  live alike = workspace.assumed.alike

  <fieldset>
    <legend>"How alike people at one clinic are"</legend>
    <div class="dial">
      <label for="icc">"Correlation in one month (ICC)"</label>
      <Slider
        class="slider"
        aria-label="ICC slider"
        min="0"
        max="0.3"
        step="0.001"
        position={@alike.icc}
        on.slide={slide(it => it.alike.icc = value)}
        on.finish={workspace.end_slide()}
      />
      <IccField id="icc" entered={@alike.icc} on.enter={assume(it => it.alike.icc = value)}/>
    </div>
    <label>
      "Between months"
      <select value={@alike.fading} on.change={assume(it => it.alike.fading = value)}>
        for fading in Fading.all { <option value={fading.name}>{fading.label}</option> }
      </select>
    </label>
    if @alike.fading != :constant {
      <div class="dial">
        <label for="carryover">"Share left a month later (CAC)"</label>
        <Slider
          class="slider"
          aria-label="CAC slider"
          min="0"
          max="1"
          step="0.01"
          position={@alike.carryover}
          on.slide={slide(it => it.alike.carryover = value)}
          on.finish={workspace.end_slide()}
        />
        <CarryoverField
          id="carryover"
          entered={@alike.carryover}
          on.enter={assume(it => it.alike.carryover = value)}
        />
      </div>
    }
  </fieldset>
}

view Test() {
  <fieldset>
    <legend>"The test"</legend>
    <div class="segmented distribution" role="group" aria-label="Kind of test">
      for distribution in Distribution.all {
        <button
          aria-pressed={workspace.assumed.distribution == distribution}
          on.click={assume(it => it.distribution = distribution)}
        >
          {distribution.label}
        </button>
      }
    </div>
    <div class="pair">
      <label>
        "Two-sided level"
        <select
          value={workspace.assumed.significance}
          on.change={assume(it => it.significance = value)}
        >
          for level in Significance.all { <option value={level.name}>"{level.percent}%"</option> }
        </select>
      </label>
      <label>
        "Target power"
        <select value={workspace.assumed.target} on.change={assume(it => it.target = value)}>
          for target in Target.all { <option value={target.name}>"{target.percent}%"</option> }
        </select>
      </label>
    </div>
  </fieldset>
}
