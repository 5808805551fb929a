// The number of clinics and months.
import icons { Icon }
import ../rules/design { max_clinics, max_months }
import ../workspace { redesign }
import ./fields { CountField, UpTo }

pub view Dimensions() {
  live clinic_count = workspace.design.clinics.size
  live month_count = workspace.design.month_count

  <div class="dimensions">
    <label for="clinic-count">"Clinics"</label>
    <Stepper
      noun="clinic"
      count={@clinic_count}
      most={max_clinics}
      on.step={redesign(it => it.set_clinic_count(value))}
    >
      <CountField
        id="clinic-count"
        entered={UpTo<max_clinics>(@clinic_count)}
        on.enter={redesign(it => it.set_clinic_count(value))}
      />
    </Stepper>
    <label for="month-count">"Months"</label>
    <Stepper
      noun="month"
      count={@month_count}
      most={max_months}
      on.step={redesign(it => it.set_month_count(value))}
    >
      <CountField
        id="month-count"
        entered={UpTo<max_months>(@month_count)}
        on.enter={redesign(it => it.set_month_count(value))}
      />
    </Stepper>
  </div>
}

view Stepper(noun: Str, count: Int, most: Int, on.step: Int, children: view()) {
  <div class="stepper">
    <button
      class="ghost icon small"
      aria-label="Remove the last {noun}"
      disabled={count <= 1}
      on.click={on.step(count - 1)}
    >
      <Icon name={icons.minus}/>
    </button>
    children()
    <button
      class="ghost icon small"
      aria-label="Add a {noun}"
      disabled={count >= most}
      on.click={on.step(count + 1)}
    >
      <Icon name={icons.plus}/>
    </button>
  </div>
}
