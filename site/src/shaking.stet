// The shake, as it plays out.
import ./game
import ./journey
import ./guide
import ./shapes/pose { Pose }
import ./shapes/sway { still_pose, shake_seconds, swayed }

// One still picture of the folded bridge stands in for the swaying, for someone who asks for less
// motion.
type Motion = at_rest | swaying(seconds: F64) | still_picture

var motion = Motion.at_rest

pub live is_still = not sway.running

pub live pose = match @motion {
  :at_rest => Pose(game.clues.lattice)
  :swaying(seconds) => swayed(game.clues.lattice, game.groups, seconds)
  :still_picture => still_pose(game.clues.lattice, game.groups)
}

pub fn shake() {
  guide.report_shake()
  sway()
}

action sway() {
  skip if running

  if Window.matches_media("(prefers-reduced-motion: reduce)") {
    @motion = :still_picture
    await sleep(3s)
  } else {
    start = await Window.next_frame()
    loop {
      elapsed = (await Window.next_frame() - start) / 1000.0
      if elapsed >= shake_seconds { break }
      @motion = :swaying(elapsed)
    }
  }

  @motion = :at_rest
}

task test_a_finished_bridge {
  restart on game.finishes

  if game.finishes > 0 {
    sway.stop()
    sway()
  }
}

task settle_on_another_bridge {
  restart on journey.crossing

  sway.stop()
  @motion = :at_rest
}
