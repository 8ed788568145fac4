// The key to the clues, which also says how many of each kind the bridge satisfies.
import ../game
import ./figures { Acorn, Dewdrop }

pub view Tally() {
  (clues, faults) = (game.clues, game.faults)

  <section class="tally" aria-label="Clues">
    <Entry
      meaning="Braces in that line"
      all={clues.counts.size}
      missed={faults.missed_counts.size}
      state="met"
    >
      <circle r="24"/>
      <text>"2"</text>
    </Entry>
    <Entry
      meaning="Must stay stiff"
      all={clues.stiff.size}
      missed={faults.folding.size}
      state="stiff"
    >
      <Acorn/>
    </Entry>
    <Entry
      meaning="Must stay floppy"
      all={clues.floppy.size}
      missed={faults.seized.size}
      state="floppy"
    >
      <Dewdrop/>
    </Entry>
  </section>
}

view Entry(meaning: Str, all: Int, missed: Int, state: Str, children: view()) {
  if all == 0 { return }
  <div>
    <svg viewBox="-32 -32 64 64" aria-hidden="true">children()</svg>
    <span>{meaning}</span>
    <span class="badge" class.success={missed == 0}>"{all - missed} of {all} {state}"</span>
  </div>
}
