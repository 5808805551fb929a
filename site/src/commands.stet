// The keyboard's shortcuts.
import browser
import page
import widgets/shortcuts { Command }
import ./painter
import ./rules/stroke { Brush }
import ./typing
import ./workspace

pub type Action = choose(Brush) | undo | redo | cancel

pub table key_for(brush: Brush) -> Str {
  :usual      => "u"
  :new        => "n"
  :unmeasured => "x"
  :rollout    => "r"
}

pub live all = Brush.all.map(brush => Command {
  id: Action.choose(brush),
  label: "{brush.label} brush",
  keys: key_for(brush),
})
  + [
    Command { id: Action.undo, label: "Undo", keys: "mod+z" },
    Command { id: Action.redo, label: "Redo", keys: "mod+shift+z" },
    Command { id: Action.cancel, label: "Give up a stroke", keys: "escape" },
  ]

var listener = shortcuts.Listener()

pub fn hear(event: KeyEvent) {
  // The listener would leave mod+z to a field.
  in_text_field = event.in_text_field and not (event.ctrl or event.meta)
  chosen = @listener.press(KeyEvent { ..event, in_text_field }, @all) else return
  match chosen {
    :choose(brush) => painter.choose(brush)
    :undo => undo()
    :redo => redo()
    :cancel => painter.cancel()
  }
}

fn undo() {
  if not typing.take_back() { workspace.step_back() }
}

fn redo() {
  typing.take_back()
  workspace.step_forward()
}

// The browser's menus have an Undo too. It would put old text in a field, to be entered as new.
task replace_browser_undo {
  document.on_beforeinput(event => {
    if event.input_type != "historyUndo" { return }
    event.prevent_default()
    if not page.exists("dialog[open]") { undo() }
  })
}
