import test_tabs { css, open_tab }
import ./helpers {
  answer, click_each, example_with_trees, note_of_change, open_beech_and_apple, open_on, place,
  remove_tree, switch_to,
}

with test_tabs

test "the form says what a changed answer took off the list, and what it kept" {
  tab = open_tab("/")
  answer(tab, "East", ["Fence", "No, it stays up"])
  answer(tab, "North", ["Greenhouse"])
  expect note_of_change(tab) == ["Added Tag line · Plywood and blankets"]

  tab.click("Open lawn")
  expect note_of_change(tab) == [
    "Taken off Tag line · Plywood and blankets",
    "Kept Lowering rope and slings: fence stays up (east)",
  ]

  tab.click("Next: East")
  expect tab.count(css(".news p")) == 0
}

test "the note names the trees that still need an item, and Undo goes back to the changed tree" {
  tab = open_beech_and_apple()
  tab.click(css("[data-tree=T1] [data-side=north] .caption"))
  tab.click("Open lawn")
  expect note_of_change(tab) == [
    "Taken off Bollard and impact block · Second rope hand",
    "Kept Lowering rope and slings: T1, T2",
    "Kept Tag line: T2",
    "Kept Anchor strop: T1, T2",
    "Kept Plywood and blankets: T2",
  ]

  switch_to(tab, "T2")
  tab.click("Undo")
  expect place(tab) == "T1 North" and tab.is_checked("Greenhouse")
}

test "a long note and the buttons keep to a third of a phone, and all of it can be reached" {
  set_time_limit(120s)
  tab = open_on(example_with_trees(12))
  tab.resize(375, 667)
  tab.set_storage_full(each(false, true))
  remove_tree(tab, "T5")
  if tab.is_visible("Dismiss") { tab.click("Dismiss") }
  (note, buttons) = (tab.bounding_box(css(".note")), tab.bounding_box(css("#walk footer")))
  expect note.y >= 667.0 * 2.0 / 3.0 and buttons.y + buttons.height <= 667.0

  expect tab.count(css(".news p")) == 14
  tab.scroll_by(css(".note"), 0, 1000)
  last = tab.bounding_box(css(".news p:last-child"))
  expect note.y <= last.y and last.y + last.height <= note.y + note.height

  // The next note starts at its top.
  click_each(tab, ["Remove tree", "Remove"])
  expect tab.bounding_box(css(".news p:first-child")).y >= tab.bounding_box(css(".note")).y
}
