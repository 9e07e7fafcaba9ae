import test_tabs { BrowserTab, css, open_tab }
import ./helpers {
  answer, click_each, delete_from_jobs, entry, fields, go_to, listed_jobs, open_from_jobs,
  remove_tree, stored_text, switch_to,
}
import ./questions { Stop }

with test_tabs

test "a customer's name that's only spaces counts as none" {
  tab = open_tab("/")
  go_to(tab, "Details")
  for (typed, listed, marks) in [("   ", "No name yet", 0), ("Mr Okoro", "Mr Okoro", 1)] {
    tab.type("Customer's name", typed)
    expect listed_jobs(tab, part: "td:nth-child(2)") == [listed]
    expect tab.count(css("[aria-selected=true] .marker.done")) == marks
  }
}

test "the browser's undo and redo don't bring one job's tree name into another" {
  set_time_limit(120s)
  tab = open_tab("/")
  click_each(tab, ["Example", "New job"])
  tab.type("Which tree", "Oak by gate")
  open_from_jobs(tab, 2)
  tab.click("Which tree")
  for key in ["ctrl+z", "ctrl+y"] { tab.press(key) }
  expect tab.value("Which tree") == "Copper beech on the corner"
  tab.reload()
  expect entry(tab, "Tree") == "Copper beech on the corner"
  open_from_jobs(tab, 3)
  expect entry(tab, "Tree") == "Oak by gate"
}

test "undoing once too often doesn't reach the last job's typing" {
  set_time_limit(120s)
  tab = open_tab("/")
  tab.type("Which tree", "Oak")
  tab.click("New job")
  tab.type("Which tree", "Ash")
  for key in ["ctrl+z", "ctrl+z"] { tab.press(key) }
  expect entry(tab, "Tree") == ""
  tab.press("ctrl+y")
  expect tab.value("Which tree") == "Ash" and entry(tab, "Tree") == "Ash"
}

// Each takes the tab from T1 of No. 0002 to another job or tree.
type Departure = new_job | example | open | later_job | job_deleted | switch_tree | tree_removed

fn leave_by(tab: BrowserTab, departure: Departure) {
  match departure {
    :new_job => tab.click("New job")
    :example => tab.click("Example")
    :open => open_from_jobs(tab, 1)
    :later_job => {
      open_tab("/").click("Example")
      tab.click("Open it")
    }
    :job_deleted => delete_from_jobs(open_tab("/"), 2)
    :switch_tree => switch_to(tab, "T2")
    :tree_removed => remove_tree(open_tab("/"), "T1")
  }
}

test "however the form leaves a job or a tree, undo and redo only bring back what was typed since" {
  set_time_limit(120s)
  departure = each(Departure.all)

  // The details are the job's, so their typing can still be undone at another tree.
  is_same_job = departure is :switch_tree | :tree_removed
  stop = if is_same_job { Stop.work } else { each(Stop.work, Stop.details) }

  // Chromium can only replay what was typed into an empty field.
  tab = open_tab("/")
  tab.click("New job")
  if is_same_job { tab.click("Add tree") }
  switch_to(tab, "T1")
  go_to(tab, stop.label)
  expect not fields(tab).is_empty()
  for field in fields(tab) { tab.type(field, "Oak") }
  leave_by(tab, departure)
  go_to(tab, stop.label)

  book = stored_text(tab)
  for field in fields(tab) {
    tab.click(field)
    for key in ["ctrl+z", "ctrl+z", "ctrl+y", "ctrl+y"] {
      tab.press(key)
      expect stored_text(tab) == book
    }
  }

  for field in fields(tab) {
    tab.type(field, "Ash")
    tab.press("ctrl+z")
    expect tab.value(field) != "Ash"
    tab.press("ctrl+y")
    expect tab.value(field) == "Ash"
  }
}

test "undo and redo don't add old typing to what another tab has written in the field since" {
  set_time_limit(120s)
  (first, second) = (open_tab("/"), open_tab("/"))
  for stop in ["Work", "Details"] {
    for tab in [first, second] { go_to(tab, stop) }
    for field in fields(first) {
      first.type(field, "Oak")
      second.type(field, "Ash")
      expect first.is_focused(field)
      for key in ["y", "ctrl+z", "ctrl+z", "ctrl+y", "ctrl+y"] { first.press(key) }
      expect first.value(field) == "Ashy" and second.value(field) == "Ashy"
    }
  }
}

test "another tab's work elsewhere on the job leaves a field its focus and its undo" {
  set_time_limit(120s)
  (first, second) = (open_tab("/"), open_tab("/"))
  for tab in [first, second] { go_to(tab, "Details") }
  first.type("Site address", "Mill Lane")
  second.type("Price quoted", "£640")
  answer(second, "North", ["Pond"])
  first.press("ctrl+z")
  expect first.is_focused("Site address") and entry(second, "Site") == ""
}
