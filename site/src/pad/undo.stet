// Undo, which takes back an answer, or the adding or removal of a tree.
part of pad

import extra/undo

var history = undo.History<(Place, Garden)>.new()
pub live can_undo = @history.can_undo()

// Call this before the change. Undo goes back to `changed_at`, so it never happens out of sight.
fn record_step(changed_at: Place) { @history.record((changed_at, @garden)) }

pub fn undo_change() {
  var step = (@place, @garden)
  if not @history.undo(edit step) { return }
  (changed_at, earlier) = take step
  walk_to(changed_at)

  // A tab that was frozen may not have heard of another tab's answers, and mustn't erase them.
  seen = copy @garden
  change_with_note(it => if it.garden == seen { it.garden.go_back_to(earlier) })
}

fn forget_changes() {
  @history.clear()
  clear_note()
}
