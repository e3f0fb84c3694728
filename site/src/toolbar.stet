// The buttons that float over the stage.
import icons { Icon }

import ./camera
import ./detail { Ink }
import ./hand
import ./studio
import ./tools { Tool }
import ./unsaved { UnsavedSign }

pub view Toolbar() {
  <div class="toolbar">
    <div class="tray" role="group" aria-label="Tools">
      for tool in Tool.all {
        <button
          class="ghost tool"
          data-tip={tool.label}
          data-tip-keys={tool.key()}
          aria-pressed={hand.tool == tool}
          on.click={hand.choose(tool)}
        >
          <ToolIcon tool={tool}/>
          {tool.label}
        </button>
      }
    </div>
    if hand.tool.uses_ink() { <Inks/> }
    <UnsavedSign/>
  </div>
  <div class="tray view-tray">
    <Action label="Undo" disabled={not studio.can_undo} on.click={studio.undo()}>
      <Icon name={icons.undo_2}/>
    </Action>
    <Action label="Redo" disabled={not studio.can_redo} on.click={studio.redo()}>
      <Icon name={icons.redo_2}/>
    </Action>
    <Action label="Zoom in" disabled={not camera.can_zoom_in} on.click={camera.zoom(1.4)}>
      <Icon name={icons.zoom_in}/>
    </Action>
    <Action label="Zoom out" disabled={not camera.can_zoom_out} on.click={camera.zoom(1.0 / 1.4)}>
      <Icon name={icons.zoom_out}/>
    </Action>
  </div>
}

view Inks() {
  <div class="tray" role="group" aria-label="Inks">
    for ink in Ink.all {
      <button
        class="plain ink"
        aria-label={ink.label}
        data-tip={ink.label}
        aria-pressed={hand.ink == ink}
        on.click={hand.dip(ink)}
      >
        <i style.background-color="{ink.color}" style.opacity="{ink.opacity}"></i>
      </button>
    }
  </div>
}

view Action(label: Str, children: view(), ...button) {
  <button class="ghost icon" aria-label={label} data-tip={label} ...>children()</button>
}

view ToolIcon(tool: Tool) {
  match tool {
    :edge => <Icon name={icons.pen_tool}/>
    :pull => <Icon name={icons.spline}/>
    :line => <Icon name={icons.pencil}/>
    :patch => <Icon name={icons.paintbrush}/>
    :eye => <Icon name={icons.eye}/>
    :erase => <Icon name={icons.eraser}/>
    :move => <Icon name={icons.move}/>
  }
}
