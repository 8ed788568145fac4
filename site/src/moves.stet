// Undo and Redo, for a game's pieces or for the draft. The owner passes in the value that each step
// starts from, saves the value that it leads to, and says when to forget.
import extra/undo { History }

pub helper undoable<T: Copy + Equal + Owned>(on.save: T) {
  // Undo has no limit. A History would keep only 1,000 steps, so this asks for all that a list can
  // hold.
  var history = History<T>.new(max_steps: Size.max_items())

  pub live can_undo = @history.can_undo()
  pub live can_redo = @history.can_redo()

  pub fn make(take value: T, change: fn(edit T)) {
    @history.change(edit value, change)
    on.save(value)
  }

  pub fn undo(take value: T) {
    if @history.undo(edit value) { on.save(value) }
  }

  pub fn redo(take value: T) {
    if @history.redo(edit value) { on.save(value) }
  }

  pub fn forget() { @history.clear() }
}
