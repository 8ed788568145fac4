// The buttons under the bridge.
import icons { Icon }
import ../board
import ../game
import ../guide
import ../rules/draft { Length, min_side }
import ../rules/lattice { max_side }
import ../shaking
import ../workshop
import ./figures { Acorn, Brace, Cross }

pub view Toolbar() {
  <div class="toolbar">
    <div class="segmented" role="group" aria-label="What a press places">
      if board.is_draft {
        <AntButton aria-pressed={workshop.tool == :ant} on.click={workshop.choose_tool(:ant)}/>
        <button aria-pressed={workshop.tool == :mark} on.click={workshop.choose_tool(:mark)}>
          <svg viewBox="-32 -32 64 64" aria-hidden="true"><Acorn/></svg>
          "Mark"
        </button>
      } else {
        <AntButton aria-pressed={game.tool == :brace} on.click={game.choose_tool(:brace)}/>
        <button aria-pressed={game.tool == :cross} on.click={game.choose_tool(:cross)}>
          <svg viewBox="-20 -20 40 40" aria-hidden="true"><Cross/></svg>
          "Cross"
        </button>
      }
    </div>
    <div class="history">
      <IconButton label="Undo" disabled={not board.can_undo} on.click={board.undo()}>
        <Icon name={icons.undo_2}/>
      </IconButton>
      <IconButton label="Redo" disabled={not board.can_redo} on.click={board.redo()}>
        <Icon name={icons.redo_2}/>
      </IconButton>
      <IconButton label="Clear" disabled={board.is_blank} on.click={board.clear()}>
        <Icon name={icons.eraser}/>
      </IconButton>
    </div>
    if board.is_draft {
      <div class="size">
        <LengthField
          label="Rows"
          length={workshop.draft.rows}
          on.choose={workshop.set_rows(value)}
        />
        <LengthField
          label="Columns"
          length={workshop.draft.columns}
          on.choose={workshop.set_columns(value)}
        />
      </div>
    } else {
      <button
        aria-pressed={guide.message is :hint(_)}
        disabled={game.is_solved}
        on.click={guide.toggle_hint()}
      >
        <Icon name={icons.lightbulb}/>"Hint"
      </button>
    }
    <button class.primary={not board.is_draft and not game.is_solved} on.click={shaking.shake()}>
      <Icon name={icons.wind}/>"Shake"
    </button>
  </div>
}

view AntButton(...button) {
  <button ...><svg viewBox="-40 -40 80 80" aria-hidden="true"><Brace/></svg>"Ant"</button>
}

view LengthField(label: Str, length: Length, on.choose: Length) {
  <label>
    {label}
    <select value={length} on.change={on.choose(value)}>
      for choice in min_side..=max_side { <option value={choice}>"{choice}"</option> }
    </select>
  </label>
}

view IconButton(label: Str, children: view(), ...button) {
  <button class="ghost icon" aria-label={label} data-tip={label} ...>children()</button>
}
