// What the coach says of the draft.
import icons { Icon }
import ../board
import ../guide
import ../journey
import ../words/verdicts { shake_report }
import ../workshop
import ./coach { Reasoning }
import ./finish { CopyLink }

pub view Verdict() {
  match workshop.verdict {
    :no_ants => {
      <h2>"Place an ant to begin."</h2>
      <p>
        "Brace the bridge as your answer will be, and the counts will follow. Then mark some empty squares, or press a count to hide it."
      </p>
    }
    :redundant => {
      <h2 class="danger"><Icon name={icons.triangle_alert}/>"Something's wrong"</h2>
      <Reasoning remark={guide.warning else panic("a redundant ant always gets a warning")}/>
    }
    :undecided(squares) => {
      <h2>"{squares.size.with_noun("square", "squares")} can't be worked out yet."</h2>
      <p>"A player needs more clues to decide what's ringed. Mark a square, or show a count."</p>
      <button on.click={workshop.finish()}><Icon name={icons.sparkles}/>"Finish the clues"</button>
    }
    :ready => {
      <h2 class="success"><Icon name={icons.leaf}/>"Ready to share."</h2>
      <p>"These clues lead to your ants and no others, with no need to guess."</p>
    }
  }
  if workshop.homemade is some(homemade) {
    <div class="row">
      <button class="primary" on.click={journey.open(:homemade(homemade))}>
        "Play it"<Icon name={icons.arrow_right}/>
      </button>
      <CopyLink crossing={:homemade(homemade)}/>
    </div>
  }
  if guide.is_reporting {
    findings = shake_report(board.clues, board.sketch.braces, board.faults)
    <p class="report">
      <span id="first-finding">{findings[0]}</span>
      for finding in findings[1..] { " {finding}" }
    </p>
  }
}
