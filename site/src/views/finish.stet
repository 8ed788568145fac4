// What the coach says of a finished bridge.
import icons { Icon }
import ../game
import ../journey
import ../words/feedback { praise }
import ./copy_link { CopyLink }

pub view Finish() {
  <h2 class="success"><Icon name={icons.leaf}/>"The bridge holds!"</h2>
  <p>{praise(game.clues, game.sketch.braces)}</p>
  if journey.crossing.level() is some(level) {
    <p class="muted">"{level.title}: {game.progress.solved_in(level)} solved"</p>
  }
  <div class="row">
    if journey.crossing.next() is some(next) {
      <button class="primary" on.click={journey.open(next)}>
        "On to {next.title()}"<Icon name={icons.arrow_right}/>
      </button>
    }
    <CopyLink crossing={journey.crossing}/>
  </div>
}
