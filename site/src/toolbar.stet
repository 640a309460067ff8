import icons { Icon }
import ./drafting
import ./game
import ./rules/gesture { Tool }

pub view Toolbar() {
  <div class="tools">
    <div class="segmented" role="group" aria-label="Tool">
      <ToolButton tool={:draw}><Icon name={icons.pen_line}/>"Draw"</ToolButton>
      <ToolButton tool={:move}><Icon name={icons.move}/>"Move"</ToolButton>
      <ToolButton tool={:cut}><Icon name={icons.scissors}/>"Cut"</ToolButton>
      <ToolButton tool={:erase}><Icon name={icons.eraser}/>"Erase"</ToolButton>
    </div>
    <div class="edits">
      <IconButton
        label="Undo"
        icon={icons.undo_2}
        disabled={not drafting.can_undo}
        on.click={drafting.step(:back)}
      />
      <IconButton
        label="Redo"
        icon={icons.redo_2}
        disabled={not drafting.can_redo}
        on.click={drafting.step(:forward)}
      />
      <IconButton
        label="Clear the paper"
        icon={icons.trash_2}
        disabled={game.drawn.rails.is_empty()}
        on.click={drafting.clear()}
      />
    </div>
    <InkWell/>
  </div>
}

view ToolButton(tool: Tool, children: view()) {
  <button aria-pressed={drafting.tool == tool} on.click={drafting.choose(tool)}>children()</button>
}

pub view IconButton(label: Str, icon: icons.Drawing, ...button) {
  <button class="ghost icon" aria-label={label} data-tip={label} ...><Icon name={icon}/></button>
}

view InkWell() {
  left = drafting.shown.ink_left()

  <div class="ink">
    <div class="well"><div style.width="{left * 100 / game.level.ink}%"></div></div>
    <span>"Ink: {drafting.shown.ink_used()} mm used, {left} left"</span>
  </div>
}
