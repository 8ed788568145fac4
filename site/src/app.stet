// Bracing the Ant Bridge. The puzzle's rules are in rules/, the drawings' geometry is in shapes/,
// and the sentences that it makes up are in words/. The files beside this one hold the state.
import icons { Icon }
import site
import widgets/tabs
import widgets/toasts { ToastList }
import widgets/tooltips { Tooltips }
import ./board
import ./commands
import ./journey
import ./views/bridge { Bridge }
import ./views/coach { Coach }
import ./views/figures { AntStencil }
import ./views/help { Help }
import ./views/locks { LockedGroups }
import ./views/picker { Picker }
import ./views/tally { Tally }
import ./views/toolbar { Toolbar }

const config = site.Config { base: "./" }

view Page() {
  live title = if board.is_draft { "Workshop" } else { journey.crossing.title() }

  <div class="page" on.keydown={commands.press_key(event)}>
    <title>"{@title} · Bracing the Ant Bridge"</title>
    <AntStencil/>
    <header class="masthead">
      <h1>"Bracing the Ant Bridge"</h1>
      <Picker/>
      <button class="ghost" aria-label="How to play" on.click={commands.show_help(true)}>
        <Icon name={icons.circle_question_mark}/><span class="wide-only">"How to play"</span>
      </button>
    </header>
    <main>
      <tabs.Panel id="levels" class="board">
        <div id="stage" class="stage">
          <Bridge key={if board.is_draft { "draft" } else { journey.crossing.name() }}/>
        </div>
        <Toolbar/>
      </tabs.Panel>
      <aside>
        <Coach/>
        <LockedGroups/>
        if not board.is_draft { <Tally/> }
      </aside>
    </main>
    if commands.shows_help { <Help on.close={commands.show_help(false)}/> }
    <ToastList/>
    <Tooltips/>
  </div>
}
