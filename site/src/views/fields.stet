// The fields that take typing. Each shows the plan's value, and also gives it to typing.stet in
// `data-entered`, which Ctrl+Z needs. So use one of these, and never a bare <input>.
//
// It's the type of a field's `value` that refuses an entry, and not its `min` and `max`. That type
// can't be a parameter, so each has a view.
import ../rules/assumptions { Amount, Percent, max_amount, max_percent, min_amount, min_percent }
import ../rules/design { GroupSize, max_group_size }
import ../rules/likeness { Carryover, Icc, max_icc }

pub view TextField(entered: Text, on.enter: Text, ...input) {
  <input ... value={entered} data-entered={entered} on.change={on.enter(value)}/>
}

// A count's limit is part of its type, as in `entered={UpTo<max_months>(month_count)}`.
pub type UpTo<most> = Int where 1 <= it <= most

pub view CountField<most>(entered: UpTo<most>, on.enter: UpTo<most>, ...input) {
  <input
    type="number"
    min="1"
    max={most}
    ...
    value={entered}
    data-entered={entered}
    on.change={on.enter(value)}
  />
}

// It's blank if the groups differ, and a blank enters nothing.
pub view CommonSizeField(entered: GroupSize?, on.enter: GroupSize, ...input) {
  <input
    type="number"
    min="1"
    max={max_group_size}
    ...
    value={entered}
    data-entered={entered.map(size => "{size}") else ""}
    on.change={if value is some(size) { on.enter(size) }}
  />
}

pub view PercentField(entered: Percent, on.enter: Percent, ...input) {
  <input
    type="number"
    min={min_percent}
    max={max_percent}
    step="any"
    ...
    value={entered}
    data-entered={entered}
    on.change={on.enter(value)}
  />
}

pub view AmountField(entered: Amount, on.enter: Amount, ...input) {
  <input
    type="number"
    min={min_amount}
    max={max_amount}
    step="any"
    ...
    value={entered}
    data-entered={entered}
    on.change={on.enter(value)}
  />
}

pub view IccField(entered: Icc, on.enter: Icc, ...input) {
  <input
    type="number"
    min="0"
    max={max_icc}
    step="any"
    ...
    value={entered}
    data-entered={entered}
    on.change={on.enter(value)}
  />
}

pub view CarryoverField(entered: Carryover, on.enter: Carryover, ...input) {
  <input
    type="number"
    min="0"
    max="1"
    step="any"
    ...
    value={entered}
    data-entered={entered}
    on.change={on.enter(value)}
  />
}
