// Bracing the Ant Bridge. The puzzle's rules are in rules/, and the drawings' geometry in shapes/.
import site
import ./game
import ./views/bridge { Bridge }
import ./views/coach { Coach }
import ./views/figures { AntStencil }
import ./views/locks { LockedGroups }
import ./views/tally { Tally }
import ./views/toolbar { Toolbar }

const config = site.Config { base: "./" }

view Page() {
  <div class="page">
    <AntStencil/>
    <header class="masthead"><h1>"Bracing the Ant Bridge"</h1></header>
    <main>
      <section class="board" aria-label="Puzzle">
        <div class="stage"><Bridge key={game.crossing.name()}/></div>
        <Toolbar/>
      </section>
      <aside><Coach/><LockedGroups/><Tally/></aside>
    </main>
  </div>
}
