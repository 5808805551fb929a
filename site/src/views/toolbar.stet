// The brushes and the size of the grid, with Undo and Redo.
import icons { Icon }
import ../commands
import ../painter
import ../rules/stroke { Brush }
import ../workspace
import ./dimensions { Dimensions }

table tip_for(brush: Brush) -> Str {
  :rollout => "Drag a line, and each clinic switches to new care where the line crosses it"
  else     => "Click a cell, or drag over a block"
}

pub view Toolbar() {
  <div class="toolbar">
    <div class="segmented" role="group" aria-label="Brush">
      for brush in Brush.all {
        <button
          aria-pressed={painter.brush == brush}
          data-tip={tip_for(brush)}
          data-tip-keys={commands.key_for(brush).upper_ascii()}
          on.click={painter.choose(brush)}
        >
          <span class="swatch" data-brush={brush.name}></span>
          {brush.label}
        </button>
      }
    </div>
    <Dimensions/>
    <div class="history">
      <button
        class="ghost icon"
        aria-label="Undo"
        data-tip="Undo"
        disabled={not workspace.can_undo}
        on.click={workspace.step_back()}
      >
        <Icon name={icons.undo_2}/>
      </button>
      <button
        class="ghost icon"
        aria-label="Redo"
        data-tip="Redo"
        disabled={not workspace.can_redo}
        on.click={workspace.step_forward()}
      >
        <Icon name={icons.redo_2}/>
      </button>
    </div>
  </div>
}
