// What she has typed in a field, and hasn't entered yet. The fields in views/fields.stet give the
// plan's own text for it in `data-entered`.
import browser

// Whether she has typed since she last entered something or left a field.
var is_typing = false

task watch_fields {
  document.on_input(event => note(event, true))
  document.on_change(event => note(event, false))
  document.on_focusout(event => note(event, false))

  // Entering the text that was there already makes no change event.
  document.on_keydown(event => if event.key == "Enter" { note(event, false) })
}

fn note(event: Event, is_typing: Bool) {
  if as_field(event.target) is not none { @is_typing = is_typing }
}

fn as_field(target: EventTarget?) -> HTMLInputElement? {
  field = try target?.as<HTMLInputElement>()
  if field.has_attribute("data-entered") { field } else { none }
}

// Puts the plan's text back in the field that she's in, and returns false if there was no typing to
// take back. An entry that was refused stays in its field, and so is still typing.
pub fn take_back() -> ignorable Bool {
  field = as_field(document.active_element) else return false
  if not @is_typing and field.validity.valid { return false }
  field.value = field.get_attribute("data-entered") else ""
  field.set_custom_validity("")
  @is_typing = false
  true
}

// A press that changes the plan calls this first. A slider moves before it takes the focus, and a
// finger may not take the focus at all, so the entry would come last and overrule the press.
pub fn enter() {
  if not @is_typing { return }
  field = as_field(document.active_element) else return
  field.blur()

  // The field's own handler runs meanwhile.
  await next_draw()
}
