// The buttons under the bridge.
import icons { Icon }
import ../board
import ../guide
import ../rules/draft { Length, min_side }
import ../rules/lattice { max_side }
import ../scene { Tool }
import ../shaking
import ../workshop
import ./figures { Acorn, Brace, Cross }

pub view Toolbar() {
  <div class="toolbar">
    <div class="segmented" role="group" aria-label="What a press places">
      <ToolButton tool={:ant}>
        <svg viewBox="-40 -40 80 80" aria-hidden="true"><Brace/></svg>
        "Ant"
      </ToolButton>
      <ToolButton tool={:note}>
        if board.is_draft {
          <svg viewBox="-32 -32 64 64" aria-hidden="true"><Acorn/></svg>
          "Mark"
        } else {
          <svg viewBox="-20 -20 40 40" aria-hidden="true"><Cross/></svg>
          "Cross"
        }
      </ToolButton>
    </div>
    <div class="history">
      <IconButton label="Undo" disabled={not board.can_undo} on.click={board.play(:undo)}>
        <Icon name={icons.undo_2}/>
      </IconButton>
      <IconButton label="Redo" disabled={not board.can_redo} on.click={board.play(:redo)}>
        <Icon name={icons.redo_2}/>
      </IconButton>
      <IconButton label="Clear" disabled={board.is_blank} on.click={board.play(:clear)}>
        <Icon name={icons.eraser}/>
      </IconButton>
    </div>
    if board.is_draft {
      <div class="size">
        <LengthField
          label="Rows"
          length={workshop.draft.rows}
          on.choose={workshop.set_rows(value)}
        />
        <LengthField
          label="Columns"
          length={workshop.draft.columns}
          on.choose={workshop.set_columns(value)}
        />
      </div>
    } else {
      <button
        aria-pressed={guide.message is :hint(_)}
        disabled={board.is_solved}
        on.click={guide.toggle_hint()}
      >
        <Icon name={icons.lightbulb}/>"Hint"
      </button>
    }
    <button class.primary={not board.is_draft and not board.is_solved} on.click={shaking.shake()}>
      <Icon name={icons.wind}/>"Shake"
    </button>
  </div>
}

view ToolButton(tool: Tool, children: view()) {
  <button aria-pressed={board.tool == tool} on.click={board.choose_tool(tool)}>children()</button>
}

view LengthField(label: Str, length: Length, on.choose: Length) {
  <label>
    {label}
    <select value={length} on.change={on.choose(value)}>
      for choice in min_side..=max_side { <option value={choice}>"{choice}"</option> }
    </select>
  </label>
}

view IconButton(label: Str, children: view(), ...button) {
  <button class="ghost icon" aria-label={label} data-tip={label} ...>children()</button>
}
