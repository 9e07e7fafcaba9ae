import test_tabs { BrowserTab, css, open_tab }
import ./helpers { answer, entry }

with test_tabs

test "the browser's undo and redo don't bring one job's tree name into another" {
  set_time_limit(120s)
  tab = open_tab("/")
  for label in ["Example", "New job"] { tab.click(label) }
  tab.type("Which tree", "Oak by gate")
  for label in ["Jobs", "Open No. 0002", "Which tree"] { tab.click(label) }
  for key in ["ctrl+z", "ctrl+y"] { tab.press(key) }
  expect tab.value("Which tree") == "Copper beech on the corner"
  tab.reload()
  expect entry(tab, "Tree") == "Copper beech on the corner"
  for label in ["Jobs", "Open No. 0003"] { tab.click(label) }
  expect entry(tab, "Tree") == "Oak by gate"
}

test "undoing once too often doesn't reach the last job's typing" {
  set_time_limit(120s)
  tab = open_tab("/")
  tab.type("Which tree", "Oak")
  tab.click("New job")
  tab.type("Which tree", "Ash")
  for key in ["ctrl+z", "ctrl+z"] { tab.press(key) }
  expect entry(tab, "Tree") == ""
  tab.press("ctrl+y")
  expect tab.value("Which tree") == "Ash" and entry(tab, "Tree") == "Ash"
}
