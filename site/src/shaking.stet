// The shake, as it plays out.
import ./board
import ./game
import ./journey
import ./guide
import ./shapes/pose { Pose }
import ./shapes/sway { still_pose, shake_seconds, swayed }

// One still picture of the folded bridge stands in for the swaying, for someone who asks for less
// motion.
type Motion = at_rest | swaying(seconds: F64) | still_picture

var motion = Motion.at_rest

pub live is_still = not sway.running

pub live pose = match @motion {
  :at_rest => Pose(board.clues.lattice)
  :swaying(seconds) => swayed(board.clues.lattice, board.groups, seconds)
  :still_picture => still_pose(board.clues.lattice, board.groups)
}

pub fn shake() {
  guide.report_shake()
  sway()
}

action sway() {
  skip if running

  if Window.matches_media("(prefers-reduced-motion: reduce)") {
    @motion = :still_picture
    await sleep(3s)
  } else {
    start = await Window.next_frame()
    loop {
      elapsed = (await Window.next_frame() - start) / 1000.0
      if elapsed >= shake_seconds { break }
      @motion = :swaying(elapsed)
    }
  }

  @motion = :at_rest
}

task test_a_finished_bridge {
  restart on game.finishes

  if game.finishes > 0 {
    sway.stop()
    sway()
  }
}

task settle_elsewhere {
  restart on journey.place

  sway.stop()
  @motion = :at_rest
}
