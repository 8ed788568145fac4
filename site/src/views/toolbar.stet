// The buttons under the bridge.
import icons { Icon }
import ../game
import ../guide
import ../shaking
import ./figures { Brace, Cross }

pub view Toolbar() {
  <div class="toolbar">
    <div class="segmented" role="group" aria-label="What a press places">
      <button aria-pressed={game.tool == :brace} on.click={game.choose_tool(:brace)}>
        <svg viewBox="-40 -40 80 80" aria-hidden="true"><Brace/></svg>
        "Ant"
      </button>
      <button aria-pressed={game.tool == :cross} on.click={game.choose_tool(:cross)}>
        <svg viewBox="-20 -20 40 40" aria-hidden="true"><Cross/></svg>
        "Cross"
      </button>
    </div>
    <div class="history">
      <IconButton label="Undo" disabled={not game.can_undo} on.click={game.undo()}>
        <Icon name={icons.undo_2}/>
      </IconButton>
      <IconButton label="Redo" disabled={not game.can_redo} on.click={game.redo()}>
        <Icon name={icons.redo_2}/>
      </IconButton>
      <IconButton label="Clear" disabled={game.sketch.is_empty()} on.click={game.clear()}>
        <Icon name={icons.eraser}/>
      </IconButton>
    </div>
    <button
      aria-pressed={guide.hint is not none}
      disabled={game.is_solved}
      on.click={guide.toggle_hint()}
    >
      <Icon name={icons.lightbulb}/>"Hint"
    </button>
    <button class.primary={not game.is_solved} on.click={shaking.shake()}>
      <Icon name={icons.wind}/>"Shake"
    </button>
  </div>
}

view IconButton(label: Str, children: view(), ...button) {
  <button class="ghost icon" aria-label={label} data-tip={label} ...>children()</button>
}
