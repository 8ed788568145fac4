// The panel that says what to do, or what has just happened. A hint or a report gives its first
// sentence the id that guide.stet scrolls to, and the two never show together.
import icons { Icon }
import ../game
import ../guide { Explanation }
import ../journey
import ../rules/lattice { Square }
import ../words/remark { Remark }
import ./finish { Finish }
import ./verdict { EmptyDraft, ReadyDraft, UndecidedDraft }

pub view Coach() {
  <section id="coach" class="coach" aria-live="polite" tabindex="-1">
    match guide.message {
      :praise => <Finish/>
      :hint(explanation) => <HintNote explanation={explanation}/>
      :report(findings) => <Report findings={findings}/>
      :warning(remark) => <Warning remark={remark}/>
      :advice => <Advice/>
      :empty_draft => <EmptyDraft/>
      :undecided_draft(squares) => <UndecidedDraft squares={squares}/>
      :ready_draft => <ReadyDraft/>
    }
    if guide.footnote is some(findings) { <Footnote findings={findings}/> }
  </section>
}

view Advice() {
  if journey.crossing.lesson() is some(lesson) {
    <h2>{lesson.title}</h2>
    for paragraph in lesson.advice { <p>{paragraph}</p> }
  } else {
    <h2>"Place the bracing ants"</h2>
    <p>
      "Meet every count, hold every acorn stiff, and leave every dewdrop floppy, with no ant to spare. You never need to guess."
    </p>
  }
}

view Warning(remark: Remark) {
  <h2 class="danger"><Icon name={icons.triangle_alert}/>"Something's wrong"</h2>
  <Reasoning remark={remark}/>
}

view Report(findings: [Text]) {
  <h2><Icon name={icons.wind}/>"Not ready to cross"</h2>
  <p id="first-sentence">{findings[0]}</p>
  for finding in findings[1..] { <p>{finding}</p> }
}

view Footnote(findings: [Text]) {
  <p class="report">
    <span id="first-sentence">{findings[0]}</span>
    for finding in findings[1..] { " {finding}" }
  </p>
}

view HintNote(explanation: Explanation) {
  hint = explanation.hint

  <h2><Icon name={icons.lightbulb}/>"Hint"</h2>
  <div class="reasoning">
    <Reasoning remark={explanation.remark} first_sentence_id="first-sentence"/>
    if not hint.choices().is_empty() {
      <Choices squares={hint.choices()} example={explanation.example}/>
    }
  </div>
  <button on.click={game.follow(hint)}>
    match (hint.piece, hint.squares.size) {
      (:brace, 1) => "Place the ant"
      (:brace, _) => "Place the ants"
      (:cross, 1) => "Cross it off"
      (:cross, _) => "Cross them off"
    }
  </button>
}

view Choices(squares: [Square], example: Square) {
  <fieldset class="choices">
    <legend>"Choose which square to explain:"</legend>
    for square in squares key square.name() {
      <label>
        <input
          type="radio"
          name="example"
          checked={square == example}
          on.change={guide.choose_example(square)}
        />
        {square.name()}
      </label>
    }
  </fieldset>
}

view Reasoning(remark: Remark, first_sentence_id: Literal? = none) {
  first = remark.first_sentence()

  <p><span id={first_sentence_id}>{first}</span><span>{remark.text[first.size..]}</span></p>
  if remark.trail is some(trail) { <p class="route">{trail.route()}</p> }
}
