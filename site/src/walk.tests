import test_tabs { BrowserTab, becomes_true, css, open_tab, wait }
import ./helpers { answer, example_with_trees, go_to, open_on, place, remove_tree, switch_to }

with test_tabs

test "the form asks for the work, and then walks round the tree" {
  tab = open_tab("/")
  expect tab.texts(css(".prompt")) == ["What work is wanted?", "How tall is the tree?"]
  answer(tab, "Work", ["Reduce the crown", "6 to 15m"])
  for side in ["North", "East", "South", "West"] {
    tab.click("Next: {side}")
    expect tab.texts(css("#stop-heading")) == ["The {side.lower_ascii()} side"]
    expect tab.is_focused(css("#stop-heading")) and not tab.is_checked("Open lawn")
    expect tab.is_visible("1 question left here")
    tab.click("Open lawn")
    expect tab.texts(css(".prompt")) == ["What lies beneath this side?"]
    expect tab.is_visible("Nothing more to ask here")
  }

  expect tab.count(css(".marker.done")) == 5
  tab.click("Back")
  expect tab.is_visible("The south side") and tab.is_checked("Open lawn")
}

fn is_in_sight(tab: BrowserTab, selector: Str, height: Int) -> Bool {
  box = tab.bounding_box(css(selector))
  0.0 <= box.y and box.y + box.height <= F64(height)
}

fn expect_plan_beside_form(tab: BrowserTab, tag: Str, height: Int) {
  expect place(tab).starts_with("{tag} ")
  expect becomes_true(5s, () => is_in_sight(tab, "[data-tree={tag}] .plan", height))
  expect is_in_sight(tab, "#walk", height)
}

test "on a desk, a tree's plan comes into view however the form gets to that tree" {
  set_time_limit(120s)
  (width, height) = each((1280, 900), (960, 576))
  tab = open_on(example_with_trees(12))
  tab.resize(width, height)
  switch_to(tab, "T9")
  expect_plan_beside_form(tab, "T9", height)
  answer(tab, "Wires", ["I can't be sure"])
  tab.click("Next: T10 Work")
  expect_plan_beside_form(tab, "T10", height)
  switch_to(tab, "T2")
  expect_plan_beside_form(tab, "T2", height)
  tab.click("Undo")
  expect_plan_beside_form(tab, "T9", height)
  remove_tree(tab, "T9")
  expect_plan_beside_form(tab, "T1", height)
  tab.click("Add tree")
  expect_plan_beside_form(tab, "T13", height)

  // Someone who scrolls away is left there, until she comes back to a tree from the truck.
  tab.click(css(".firm"))
  answer(tab, "Wires", ["I can't be sure"])
  go_to(tab, "Access")
  expect not is_in_sight(tab, "[data-tree=T13] .plan", height)
  tab.click("Back")
  expect_plan_beside_form(tab, "T13", height)
}

test "a job with one tree doesn't scroll, unless the form has just lost the other" {
  set_time_limit(120s)
  tab = open_tab("/")
  tab.resize(1280, 576)
  go_to(tab, "Access")
  tab.click("Back")
  expect is_in_sight(tab, "h1", 576) and not is_in_sight(tab, ".plan", 576)

  tab.click("Add tree")
  expect_plan_beside_form(tab, "T2", 576)
  tab.click("Undo")
  expect_plan_beside_form(tab, "T1", 576)
}

test "on a phone, upright or on its side, switching trees leaves the form in sight" {
  set_time_limit(120s)
  (width, height) = each((375, 667), (980, 420))
  tab = open_on(example_with_trees(12))
  tab.resize(width, height)
  switch_to(tab, "T9")
  wait(1s)
  expect place(tab) == "T9 Work" and is_in_sight(tab, "#tree-bar", height)
  go_to(tab, "Wires")
  tab.click("Next: T10 Work")
  wait(1s)
  expect place(tab) == "T10 Work" and is_in_sight(tab, "#tree-bar", height)
}
