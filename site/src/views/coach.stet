// The panel that says what to do, or what has just happened.
import icons { Icon }
import ../board
import ../game
import ../guide
import ../journey
import ../rules/hints { Hint }
import ../rules/lattice { Square }
import ../words/remark { Remark }
import ../words/verdicts { shake_report }
import ./finish { Finish }
import ./verdict { Verdict }

pub view Coach() {
  <section id="coach" class="coach" aria-live="polite" tabindex="-1">
    if board.is_draft {
      <Verdict/>
    } else if game.is_solved {
      <Finish/>
    } else if (guide.hint, guide.hint_remark) is (some(hint), some(remark)) {
      <HintNote hint={hint} remark={remark}/>
    } else if guide.is_reporting {
      <h2><Icon name={icons.wind}/>"Not ready to cross"</h2>
      findings = shake_report(game.clues, game.sketch.braces, game.faults)
      <p id="first-finding">{findings[0]}</p>
      for finding in findings[1..] { <p>{finding}</p> }
    } else if guide.warning is some(warning) {
      <h2 class="danger"><Icon name={icons.triangle_alert}/>"Something's wrong"</h2>
      <Reasoning remark={warning}/>
    } else if journey.crossing.lesson() is some(lesson) {
      <h2>{lesson.title}</h2>
      for paragraph in lesson.advice { <p>{paragraph}</p> }
    } else {
      <h2>"Place the bracing ants"</h2>
      <p>
        "Meet every count, hold every acorn stiff, and leave every dewdrop floppy, with no ant to spare. You never need to guess."
      </p>
    }
  </section>
}

view HintNote(hint: Hint, remark: Remark) {
  task come_into_sight {
    await next_draw()
    guide.bring_into_sight("first-sentence")
  }

  <h2><Icon name={icons.lightbulb}/>"Hint"</h2>
  <div class="reasoning">
    <Reasoning remark={remark}/>
    if not hint.choices().is_empty() { <Choices squares={hint.choices()}/> }
  </div>
  <button on.click={game.follow(hint)}>
    match (hint.piece, hint.squares.size) {
      (:brace, 1) => "Place the ant"
      (:brace, _) => "Place the ants"
      (:cross, 1) => "Cross it off"
      (:cross, _) => "Cross them off"
    }
  </button>
}

view Choices(squares: [Square]) {
  <fieldset class="choices">
    <legend>"Choose which square to explain:"</legend>
    for square in squares key square.name() {
      <label>
        <input
          type="radio"
          name="example"
          checked={guide.example == square}
          on.change={guide.choose_example(square)}
        />
        {square.name()}
      </label>
    }
  </fieldset>
}

pub view Reasoning(remark: Remark) {
  first = remark.first_sentence()

  <p><span id="first-sentence">{first}</span><span>{remark.text[first.size..]}</span></p>
  if remark.trail is some(trail) { <p class="route">{trail.route()}</p> }
}
