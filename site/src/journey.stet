// Which bridge is open. The address names it, so that it can be shared and Back works.
import router
import storage
import widgets/toasts
import ./rules/crossings { Crossing, Level }
import ./rules/progress { Bookmarks }

live bookmarks = storage.slot("ant-bridge-bookmarks", Bookmarks {}, shows_notice: false)

// This is read just once, so that another tab's bookmarks don't move this one.
var resumed = @bookmarks.value.latest()

live linked = Crossing.parse(router.query("bridge") else "")
pub live crossing = @linked else @resumed

pub fn open(other: Crossing) {
  if other != @crossing { router.push("?bridge={other.name()}") }
}

pub fn open_level(level: Level) {
  if @crossing.level() != level { open(@bookmarks.value.place_in(level)) }
}

task keep_bookmark {
  restart on @crossing

  visited = @crossing
  @bookmarks.change(it => it.visit(visited))
}

// An address that names no bridge would open another one later, or for someone else.
task name_the_bridge_in_the_address {
  run while @linked is none

  if router.query("bridge") is not none {
    toasts.show("That link names no bridge, so here is {@crossing.title()}.", kind: :warning)
  }

  router.replace("?bridge={@crossing.name()}")
}
