// The buttons that float over the stage.
import icons { Icon }

import ./studio

pub view Toolbar() {
  <div class="toolbar">
    <div class="tray" role="group" aria-label="History">
      <button
        class="ghost icon"
        aria-label="Undo"
        data-tip="Undo"
        disabled={not studio.can_undo}
        on.click={studio.undo()}
      >
        <Icon name={icons.undo_2}/>
      </button>
      <button
        class="ghost icon"
        aria-label="Redo"
        data-tip="Redo"
        disabled={not studio.can_redo}
        on.click={studio.redo()}
      >
        <Icon name={icons.redo_2}/>
      </button>
    </div>
  </div>
}
