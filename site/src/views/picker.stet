// The controls for choosing a bridge.
import icons { Icon }
import widgets/tabs { Tabs }
import ../game
import ../journey
import ../rules/crossings { Crossing, Level }

// A homemade bridge has no tab of its own, so none is selected while one is open.
type Section = level(Level) | workshop | homemade

fn Section.title(self) -> Str {
  if self is :level(level) { level.title } else { "Workshop" }
}

pub view Picker() {
  live section: Section = match journey.place {
    :bridge(:numbered(bridge)) => :level(bridge.level)
    :bridge(:homemade(_)) => :homemade
    :workshop => :workshop
  }

  <nav aria-label="Bridges">
    <Tabs
      id="levels"
      aria-label="Level"
      items={Level.all.map(level => Section.level(level)) + [Section.workshop]}
      selected={@section}
      on.select={
        if value is :level(level) { journey.open_level(level) } else { journey.open_workshop() }
      }
    >
      view label(item) { {item.title()} }
    </Tabs>
    <div class="stepper">
      if journey.place is :bridge(crossing) {
        if crossing is :numbered(bridge) {
          <StepButton label="Previous bridge" to={crossing.previous()}>
            <Icon name={icons.chevron_left}/>
          </StepButton>
          <Nameplate><span class="wide-only">"No. "</span>"{bridge.number}"</Nameplate>
          <StepButton label="Following bridge" to={crossing.next()}>
            <Icon name={icons.chevron_right}/>
          </StepButton>
        } else {
          <Nameplate>{crossing.title()}</Nameplate>
        }
      }
    </div>
  </nav>
}

// Says which bridge is open, and ticks it if it has been solved.
view Nameplate(children: view()) {
  live has_tick = game.progress.has_solved(journey.crossing)

  <strong class.success={@has_tick}>
    children()
    if @has_tick {
      <span role="img" aria-label="solved"><Icon name={icons.check}/></span>
    }
  </strong>
}

view StepButton(label: Str, to: Crossing?, children: view()) {
  <button
    class="ghost icon"
    aria-label={label}
    data-tip={to?.title()}
    disabled={to is none}
    on.click={journey.open(to else return)}
  >
    children()
  </button>
}
