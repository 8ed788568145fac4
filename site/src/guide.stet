// What the page is telling the player, and so what it lights up on the bridge and in the diagram.
import ./game
import ./rules/lattice { Square }
import ./words/remark { Remark, about_square }

// The square that's under the pointer, or that the keys have moved to.
var inspected: Square? = none

pub live inspection = @inspected.map(square => about_square(game.sketch.braces, square))
pub live spotlight = @inspection
pub live lit_chain = @spotlight?.trail?.chain else []
pub live lit_lines = @spotlight?.lines else []

pub fn inspect(square: Square?) { @inspected = square }

task start_afresh_on_another_bridge {
  restart on game.crossing

  @inspected = none
}
