// The row of trees at the top of the form.
import icons { Icon }
import widgets/dialog
import widgets/tabs
import ./garden { Tree }
import ./pad
import ./route { Place }
import ./wording

pub view TreeBar(on.visit: Place) {
  fn add_tree() {
    if pad.add_tree() is some(tree_number) { on.visit(Place { tree_number, stop: :work }) }
  }

  <div class="tree-bar" id="tree-bar">
    <tabs.Tabs
      id="trees"
      class="trees"
      aria-label="Trees"
      items={pad.garden.numbers()}
      selected={pad.tree_number}
      on.select={pad.walk_to(pad.place.at_tree(value))}
    >
      view label(tree_number) {
        if pad.garden.trees.get(tree_number) is some(tree) {
          <TreeTag tree_number={tree_number} tree={tree}/>
        }
      }
    </tabs.Tabs>
    <div class="buttons">
      <button class="ghost" disabled={not pad.garden.can_add()} on.click={add_tree()}>
        <Icon name={icons.plus}/>"Add tree"
      </button>
      <button
        class="ghost"
        disabled={not pad.garden.can_remove(pad.tree_number)}
        on.click={ask_to_remove(pad.job_number, pad.tree_number, pad.tree)}
      >
        <Icon name={icons.trash_2}/>"Remove tree"
      </button>
    </div>
  </div>
}

action ask_to_remove(job_number: Int, tree_number: Int, seen: Tree) {
  skip if running

  name = if seen.name.is_blank() { "" } else { " ({seen.name.trim()})" }
  if await dialog.confirm(
    "Remove {wording.tag(tree_number)}{name}?",
    "Its answers come off the sheet, and the other trees keep their numbers.",
    accept: "Remove",
    is_destructive: true,
  ) {
    pad.remove_tree_as_seen(job_number, tree_number, seen)
    Window.focus("stop-heading")
  }
}

// Tabs says nothing of a press on the tree that's already selected.
fn leave_truck() {
  if not pad.stop.is_at_tree() { pad.walk_to(pad.place.at_tree(pad.tree_number)) }
}

view TreeTag(tree_number: Int, tree: Tree) {
  live is_done = tree.is_done()

  <span class="tag" class.done={@is_done} role="presentation" on.click={leave_truck()}>
    {wording.tag(tree_number)}
  </span>
  <span class="sr-only">
    if @is_done { ", done" } else { ", unfinished" }
  </span>
}
