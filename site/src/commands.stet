// The keyboard's shortcuts.
import widgets/shortcuts { Command }
import ./painter
import ./rules/stroke { Brush }
import ./workspace

pub type Action = choose(Brush) | undo | redo | cancel

pub table key_for(brush: Brush) -> Str {
  :usual      => "u"
  :new        => "n"
  :unmeasured => "x"
  :rollout    => "r"
}

pub live all = Brush.all.map(brush => Command {
  id: Action.choose(brush),
  label: "{brush.label} brush",
  keys: key_for(brush),
})
  + [
    Command { id: Action.undo, label: "Undo", keys: "mod+z" },
    Command { id: Action.redo, label: "Redo", keys: "mod+shift+z" },
    Command { id: Action.cancel, label: "Give up a stroke", keys: "escape" },
  ]

var listener = shortcuts.Listener()

pub fn hear(event: KeyEvent) {
  chosen = @listener.press(event, @all) else return
  match chosen {
    :choose(brush) => painter.choose(brush)
    :undo => workspace.step_back()
    :redo => workspace.step_forward()
    :cancel => painter.cancel()
  }
}
