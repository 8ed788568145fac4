// Bracing the Ant Bridge. The puzzle's rules are in rules/, and the drawings' geometry in shapes/.
import site
import widgets/tabs
import widgets/toasts { ToastList }
import widgets/tooltips { Tooltips }
import ./journey
import ./views/bridge { Bridge }
import ./views/coach { Coach }
import ./views/figures { AntStencil }
import ./views/locks { LockedGroups }
import ./views/picker { Picker }
import ./views/tally { Tally }
import ./views/toolbar { Toolbar }

const config = site.Config { base: "./" }

view Page() {
  <div class="page">
    <title>"{journey.crossing.title()} · Bracing the Ant Bridge"</title>
    <AntStencil/>
    <header class="masthead"><h1>"Bracing the Ant Bridge"</h1><Picker/></header>
    <main>
      <tabs.Panel id="levels" class="board">
        <div class="stage"><Bridge key={journey.crossing.name()}/></div>
        <Toolbar/>
      </tabs.Panel>
      <aside><Coach/><LockedGroups/><Tally/></aside>
    </main>
    <ToastList/>
    <Tooltips/>
  </div>
}
