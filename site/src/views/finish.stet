// What the coach says of a finished bridge.
import browser
import icons { Icon }
import widgets/toasts
import ../game
import ../journey
import ../rules/crossings { Crossing }
import ../words/verdicts { praise }

action copy_link(crossing: Crossing) {
  skip if running

  link = "{window.location.origin}{window.location.pathname}?bridge={crossing.name()}"
  if await Clipboard.write(link) {
    toasts.show("Copied a link to {crossing.title()}.", kind: :success)
  } else {
    toasts.show("This browser wouldn't copy the link. It's {link}", duration: 20s)
  }
}

pub view Finish() {
  <h2 class="success"><Icon name={icons.leaf}/>"The bridge holds!"</h2>
  <p>{praise(game.clues, game.sketch.braces)}</p>
  if journey.crossing.level() is some(level) {
    <p class="muted">"{level.title}: {game.progress.solved_in(level)} solved"</p>
  }
  <div class="row">
    if journey.crossing.next() is some(next) {
      <button class="primary" on.click={journey.open(next)}>
        "On to {next.title()}"<Icon name={icons.arrow_right}/>
      </button>
    }
    <CopyLink crossing={journey.crossing}/>
  </div>
}

pub view CopyLink(crossing: Crossing) {
  <button class="ghost" on.click={copy_link(crossing)}><Icon name={icons.link}/>"Copy link"</button>
}
