// What the coach says of a draft that wastes no ant. One that does gets the game's own warning.
import icons { Icon }
import ../journey
import ../workshop
import ./copy_link { CopyLink }

pub view EmptyDraft() {
  <h2>"Place an ant to begin."</h2>
  <p>
    "Brace the bridge as your answer will be, and the counts will follow. Then mark some empty squares, or press a count to hide it."
  </p>
}

pub view UndecidedDraft(squares: Int) {
  <h2>"{squares.with_noun("square", "squares")} can't be worked out yet."</h2>
  <p>"A player needs more clues to decide what's ringed. Mark a square, or show a count."</p>
  <button on.click={workshop.finish()}><Icon name={icons.sparkles}/>"Finish the clues"</button>
}

pub view ReadyDraft() {
  <h2 class="success"><Icon name={icons.leaf}/>"Ready to share."</h2>
  <p>"These clues lead to your ants and no others, with no need to guess."</p>
  if workshop.homemade is some(homemade) {
    <div class="row">
      <button class="primary" on.click={journey.open(:homemade(homemade))}>
        "Play it"<Icon name={icons.arrow_right}/>
      </button>
      <CopyLink crossing={:homemade(homemade)}/>
    </div>
  }
}
