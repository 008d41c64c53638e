// The tools, the buttons that take back their work, and the ways to look at it.
import icons { Icon }
import widgets/tabs
import ../rules/tools { Tool }
import ../state/hand
import ../state/job
import ../state/opening
import ../state/showing { Look }

pub view Toolbar() {
  <div class="toolbar">
    <div class="segmented" role="group" aria-label="Tool">
      <ToolButton tool={:brush}><Icon name={icons.brush}/>"Brush"</ToolButton>
      <ToolButton tool={:lasso}><Icon name={icons.lasso}/>"Lasso"</ToolButton>
      <ToolButton tool={:wand}><Icon name={icons.wand_sparkles}/>"Wand"</ToolButton>
    </div>
    <input
      type="range"
      aria-label="Brush size"
      data-tip="Brush size"
      min={hand.thinnest}
      max={hand.widest}
      disabled={hand.tool is not :brush}
      value={hand.width}
      on.input={hand.resize(value)}
    />
    <div class="history">
      <IconButton
        label="Undo"
        icon={icons.undo_2}
        disabled={not job.history.can_undo()}
        on.click={job.undo()}
      />
      <IconButton
        label="Redo"
        icon={icons.redo_2}
        disabled={not job.history.can_redo()}
        on.click={job.redo()}
      />
      <IconButton
        label="Clear the painting"
        icon={icons.trash_2}
        disabled={job.painting.is_blank() and job.own_heights.is_empty()}
        on.click={opening.clear()}
      />
    </div>
    <tabs.Tabs
      id="looks"
      aria-label="View"
      items={Look.all}
      selected={showing.look}
      on.select={showing.show(value)}
    >
      view label(look) { {look.label} }
    </tabs.Tabs>
  </div>
}

view ToolButton(tool: Tool, children: view()) {
  <button aria-pressed={hand.tool == tool} on.click={hand.choose_tool(tool)}>children()</button>
}

pub view IconButton(label: Literal, icon: icons.Drawing, ...button) {
  <button class="ghost icon" aria-label={label} data-tip={label} ...><Icon name={icon}/></button>
}
