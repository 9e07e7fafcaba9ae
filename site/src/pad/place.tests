import test_tabs { css, open_tab }
import ../helpers {
  answer, change_unheard, delete_from_jobs, entry, example_with_trees, go_to, open_beech_and_apple,
  open_on, place, remove_tree, serial, stamp, stored_text, switch_to,
}

with test_tabs

test "a tab stays on its job until another tab deletes it, and then says so" {
  (first, second) = (open_tab("/"), open_tab("/"))
  second.click("Example")
  answer(first, "North", ["Open lawn"])
  expect serial(first) == "No. 0001"

  delete_from_jobs(second, 1)
  expect first.is_visible("Job No. 0001 was deleted. This is No. 0002.")
  expect entry(first, "North") == "Must be lowered greenhouse; heavy limbs; anchor in this tree"
}

test "a tab says so if another removes its tree, and shows the first" {
  first = open_beech_and_apple()
  beech = first.texts(css("[data-tree=T1] .sides"))
  answer(first, "South", ["Open lawn"])
  switch_to(first, "T1")
  go_to(first, "Details")
  expect stamp(first) == "Unfinished questions still open"
  first.click("Finish T2 South")
  expect place(first) == "T2 South"

  remove_tree(open_tab("/"), "T2")
  expect first.is_visible("T2 was removed. This is T1.") and place(first) == "T1 Work"
  expect first.is_checked("Reduce the crown") and first.texts(css(".sides")) == beech
  expect first.is_disabled("Undo")
}

test "a tab that's at Access stays there when another removes its tree" {
  first = open_beech_and_apple()
  first.click("Next: Access")
  remove_tree(open_tab("/"), "T2")
  expect first.is_visible("T2 was removed. This is T1.")
  expect place(first) == "T1 Access" and first.is_checked("A side gate")
  first.click("Back")
  expect place(first) == "T1 Wires"
}

test "a tab that missed the removal of its tree writes on no other, and doesn't bring it back" {
  tab = open_on(example_with_trees(3))
  switch_to(tab, "T2")
  tab.click("Lift the crown")
  stored = change_unheard(tab, garden => garden.remove(2))
  step = each(0..4)
  match step {
    0 => tab.type("Which tree", "A")
    1 => tab.click("Undo")
    2 => remove_tree(tab, "T2")
    else => tab.click("Under 6m")
  }

  expect stored_text(tab) == stored and tab.is_disabled("Undo")
  expect place(tab) == "T1 Work" and not tab.is_focused("Which tree")

  // It's no news to someone who has just removed it too.
  expect tab.is_visible("T2 was removed. This is T1.") == (step != 2)
}
