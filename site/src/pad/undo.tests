import test_tabs { css, open_tab }
import ../helpers {
  answer, block_headings, click_each, entry, example_with_trees, go_to, open_on, place, stamp,
  switch_to,
}

with test_tabs

test "Undo goes back to a slip of the thumb, and restores all that it cleared" {
  tab = open_tab("/")
  expect tab.is_disabled("Undo")
  answer(tab, "North", ["Greenhouse", "Too heavy to hold", "In this tree", "Open lawn"])
  go_to(tab, "West")
  tab.click("Undo")
  expect tab.is_visible("The north side") and tab.is_checked("In this tree")
  expect entry(tab, "North") == "Must be lowered greenhouse; heavy limbs; anchor in this tree"

  for _ in 0..3 { tab.click("Undo") }
  expect entry(tab, "North") == "Not surveyed (1 question open)" and tab.is_disabled("Undo")
}

test "Undo leaves the names that were typed since" {
  tab = open_on(example_with_trees(2))
  tab.click("Lift the crown")
  tab.type("Which tree", "Oak")
  switch_to(tab, "T2")
  tab.type("Which tree", "Ash")
  tab.click("Undo")
  expect block_headings(tab) == ["T1 Oak", "T2 Ash"] and not tab.is_checked("Lift the crown")
}

test "undoing the adding of a tree goes back to where Add tree was pressed" {
  tab = open_tab("/")
  tab.click("Example")
  for stop in ["South", "Access"] {
    go_to(tab, stop)
    tab.click("Add tree")
    expect place(tab) == "T2 Work"
    tab.click("Undo")
    expect place(tab) == "T1 {stop}" and tab.count(css(".toast")) == 0
    expect stamp(tab) == "Ready to load survey complete"
  }
}

test "Undo works while the browser is too full to save" {
  tab = open_tab("/")
  answer(tab, "North", ["Open lawn"])
  tab.set_storage_full(true)
  answer(tab, "North", ["Pond", "In this tree", "Too heavy to hold"])
  click_each(tab, ["Undo", "Undo"])
  expect entry(tab, "North") == "Must be lowered pond (2 questions open)"
}
