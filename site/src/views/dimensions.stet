// The number of clinics and months.
import icons { Icon }
import ../rules/design { ClinicCount, MonthCount, max_clinics, max_months }
import ../workspace { redesign }

pub view Dimensions() {
  live clinic_count = ClinicCount(workspace.design.clinics.size)
  live month_count = workspace.design.month_count

  <div class="dimensions">
    <label for="clinic-count">"Clinics"</label>
    <Stepper
      noun="clinic"
      count={@clinic_count}
      most={max_clinics}
      on.step={redesign(it => it.set_clinic_count(value))}
    >
      <input
        id="clinic-count"
        type="number"
        min="1"
        max={max_clinics}
        value={@clinic_count}
        data-entered={@clinic_count}
        on.change={redesign(it => it.set_clinic_count(value))}
      />
    </Stepper>
    <label for="month-count">"Months"</label>
    <Stepper
      noun="month"
      count={@month_count}
      most={max_months}
      on.step={redesign(it => it.set_month_count(value))}
    >
      <input
        id="month-count"
        type="number"
        min="1"
        max={max_months}
        value={@month_count}
        data-entered={@month_count}
        on.change={redesign(it => it.set_month_count(value))}
      />
    </Stepper>
  </div>
}

view Stepper(noun: Str, count: Int, most: Int, on.step: Int, children: view()) {
  <div class="stepper">
    <button
      class="ghost icon small"
      aria-label="Remove the last {noun}"
      disabled={count <= 1}
      on.click={on.step(count - 1)}
    >
      <Icon name={icons.minus}/>
    </button>
    children()
    <button
      class="ghost icon small"
      aria-label="Add a {noun}"
      disabled={count >= most}
      on.click={on.step(count + 1)}
    >
      <Icon name={icons.plus}/>
    </button>
  </div>
}
