import messages
import test_tabs { open_tab, wait }
import time
import ../helpers {
  answer, answer_everything, click_each, entry, go_to, remove_tree, stamp, store_text, stored_text,
}

with test_tabs

test "the details go through to the sheet, and everything is still there after a reload" {
  tab = open_tab("/")
  tab.type("Which tree", "Beech")
  go_to(tab, "Details")
  tab.type("Customer's name", "Mrs Achebe")
  tab.type("Site address", "4 Mill Lane")
  tab.type("Price quoted", "£640")
  tab.type("Notes for the crew", "Mind the tortoise")
  answer(tab, "South", ["Greenhouse", "In this tree"])

  tab.reload()
  expect tab.is_visible("The south side") and tab.is_checked("In this tree")
  expect ["Customer", "Site", "Tree", "Price", "Notes"].map(label => entry(tab, label))
    == ["Mrs Achebe", "4 Mill Lane", "Beech", "£640", "Mind the tortoise"]
}

test "a job keeps the date of its first answer" with Intl = messages.English {} {
  tab = open_tab("/")
  expect entry(tab, "Surveyed") == ""
  today = locale.date(time.date(Clock.now()))
  tab.click("Lift the crown")
  wait(48h)
  tab.click("Over 15m")
  expect entry(tab, "Surveyed") == today
}

test "adding or removing a tree doesn't date a job, and Undo doesn't take its date away" {
  tab = open_tab("/")
  tab.type("Which tree", "Oak")
  tab.click("Add tree")
  remove_tree(tab, "T2")
  expect entry(tab, "Surveyed") == ""

  click_each(tab, ["Lift the crown", "Undo"])
  for _ in 0..2 {
    expect entry(tab, "Work") == "(2 questions open)" and entry(tab, "Surveyed") == "Mar 1, 2027"
    tab.reload()
  }
}

test "two tabs on one job keep each other's answers, and their own places" {
  (first, second) = (open_tab("/"), open_tab("/"))
  answer(first, "North", ["Greenhouse"])
  answer(second, "East", ["Pond"])
  first.click("In this tree")
  for tab in [first, second] {
    expect entry(tab, "North")
      == "Must be lowered greenhouse; anchor in this tree (1 question open)"
    expect entry(tab, "East") == "Must be lowered pond (2 questions open)"
  }

  // An Undo in the second tab would take the first one's anchor with it.
  expect first.is_enabled("Undo") and second.is_disabled("Undo")
}

// A phone freezes a tab that's in the background, and it misses what other tabs save meanwhile.
test "a tab that missed the news of wires can't lift the hold, by Undo or by another answer" {
  tab = open_tab("/")
  answer_everything(tab)
  text = stored_text(tab)
  store_text(tab, text.replace("no_wires", "wires"), is_heard: false)
  expect stamp(tab) == "Ready to load survey complete"

  tab.click(each("Undo", "A side gate"))
  expect stamp(tab) == "On hold overhead wires" and tab.is_disabled("Undo")
  tab.reload()
  expect stamp(tab) == "On hold overhead wires"
}
