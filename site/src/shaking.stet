// The shake, as it plays out.
import ./game
import ./journey
import ./guide
import ./shapes/pose { Pose }
import ./shapes/sway { peak_seconds, shake_seconds, swayed }

// How far into a shake the bridge is.
var seconds: F64? = none

pub live is_still = not sway.running

pub live pose = match @seconds {
  some(seconds) => swayed(game.clues.lattice, game.groups, seconds)
  none => Pose(game.clues.lattice)
}

pub fn shake() {
  guide.report_shake()
  sway()
}

action sway() {
  skip if running

  if Window.matches_media("(prefers-reduced-motion: reduce)") {
    // One still picture of the folded bridge stands in for the swaying.
    @seconds = peak_seconds
    await sleep(3s)
  } else {
    start = await Window.next_frame()
    loop {
      elapsed = (await Window.next_frame() - start) / 1000.0
      if elapsed >= shake_seconds { break }
      @seconds = elapsed
    }
  }

  @seconds = none
}

task test_a_finished_bridge {
  restart on game.finishes

  if game.finishes > 0 {
    sway.stop()
    sway()
  }
}

task settle_on_another_bridge {
  restart on journey.crossing

  sway.stop()
  @seconds = none
}
