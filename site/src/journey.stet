// Which bridge is open, or else the Workshop. The address names it, so that it can be shared and
// Back works.
import router
import storage
import widgets/toasts
import ./rules/crossings { Crossing, Level }
import ./rules/progress { Bookmarks }

pub type Place = bridge(Crossing) | workshop

live bookmarks = storage.slot("ant-bridge-bookmarks", Bookmarks {}, shows_notice: false)

// This is read just once, so that another tab's bookmarks don't move this one.
var resumed = @bookmarks.value.latest()

live linked = Crossing.parse(router.query("bridge") else "")
live is_in_workshop = router.query("workshop") is not none and router.query("bridge") is none

// The game always has a bridge, but in the Workshop it isn't shown and takes no moves.
pub live crossing = @linked else @resumed
pub live place: Place = if @is_in_workshop { :workshop } else { :bridge(@crossing) }

pub fn open(other: Crossing) {
  if @place != :bridge(other) { router.push("?bridge={other.name()}") }
}

pub fn open_level(level: Level) {
  // This tab may have missed another's save.
  @bookmarks.read_again()
  if @is_in_workshop or @crossing.level() != level { open(@bookmarks.value.place_in(level)) }
}

pub fn open_workshop() {
  if not @is_in_workshop { router.push("?workshop") }
}

// Makes this the bridge that the player was last on, whatever another tab has opened since.
pub fn keep_bookmark() {
  visited = @crossing
  @bookmarks.change(it => it.visit(visited))
}

task bookmark_a_bridge_that_opens {
  run while not @is_in_workshop
  restart on @crossing

  loop {
    keep_bookmark()

    // Back can show this page again without loading it.
    await Window.wait_for(["pageshow"])
  }
}

// An address that names no bridge would open another one later, or for someone else.
task name_the_bridge_in_the_address {
  run while @linked is none and not @is_in_workshop

  if router.query("bridge") is not none {
    toasts.show("That link names no bridge, so here is {@crossing.title()}.", kind: :warning)
  }

  router.replace("?bridge={@crossing.name()}")
}
