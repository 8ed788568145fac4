// The controls for choosing a bridge.
import icons { Icon }
import widgets/tabs { Tabs }
import ../game
import ../journey
import ../rules/crossings { Crossing, Level }

pub view Picker() {
  crossing = journey.crossing

  <nav aria-label="Bridges">
    <Tabs
      id="levels"
      aria-label="Level"
      items={Level.all}
      selected={crossing.level}
      on.select={journey.open_level(value)}
    >
      view label(level) { {level.title} }
    </Tabs>
    <div class="stepper">
      <StepButton label="Previous bridge" to={crossing.previous()}>
        <Icon name={icons.chevron_left}/>
      </StepButton>
      <strong class.success={game.progress.has_solved(crossing)}>
        <span class="wide-only">"No. "</span>
        "{crossing.number}"
        if game.progress.has_solved(crossing) {
          <span role="img" aria-label="solved"><Icon name={icons.check}/></span>
        }
      </strong>
      <StepButton label="Following bridge" to={crossing.next()}>
        <Icon name={icons.chevron_right}/>
      </StepButton>
    </div>
  </nav>
}

view StepButton(label: Str, to: Crossing?, children: view()) {
  <button
    class="ghost icon"
    aria-label={label}
    data-tip={to?.title()}
    disabled={to is none}
    on.click={journey.open(to else return)}
  >
    children()
  </button>
}
