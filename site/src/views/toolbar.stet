// The buttons under the bridge.
import icons { Icon }
import ../game
import ../shaking
import ./figures { Brace, Cross }

pub view Toolbar() {
  <div class="toolbar">
    <div class="segmented" role="group" aria-label="What a press places">
      <button aria-pressed={game.tool == :brace} on.click={game.choose_tool(:brace)}>
        <svg viewBox="-40 -40 80 80" aria-hidden="true"><Brace/></svg>
        "Ant"
      </button>
      <button aria-pressed={game.tool == :cross} on.click={game.choose_tool(:cross)}>
        <svg viewBox="-20 -20 40 40" aria-hidden="true"><Cross/></svg>
        "Cross"
      </button>
    </div>
    <button class="primary" on.click={shaking.shake()}><Icon name={icons.wind}/>"Shake"</button>
  </div>
}
