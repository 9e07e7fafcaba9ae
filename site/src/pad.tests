import test_tabs { open_tab }
import ./helpers { answer, click_each, entry, open_from_jobs, serial, stamp }

with test_tabs

test "a new job starts blank, and the last one can be opened again" {
  tab = open_tab("/")
  answer(tab, "Wires", ["I can't be sure"])
  tab.click("New job")
  expect serial(tab) == "No. 0002" and tab.is_visible("What the customer wants")
  expect entry(tab, "Wires") == "(1 question open)"
  expect tab.is_visible("Job No. 0001 is saved under Jobs.")

  // Undo mustn't carry one customer's answers onto another's sheet.
  expect tab.is_disabled("Undo")

  open_from_jobs(tab, 1)
  tab.reload()
  expect serial(tab) == "No. 0001" and entry(tab, "Wires") == "doubt about wires"
}

test "New job in two tabs gives two sheets, so one garden's answers can't lift the other's hold" {
  (first, second) = (open_tab("/"), open_tab("/"))
  first.click("New job")
  second.click("New job")
  answer(first, "Wires", ["Yes, there are wires"])
  answer(second, "Wires", ["None, I've looked all round"])
  expect stamp(first) == "On hold overhead wires"
}

test "after the example and a real survey, the page opens again on the real one" {
  tab = open_tab("/")
  click_each(tab, ["Example", "New job"])
  answer(tab, "Wires", ["Yes, there are wires"])
  tab.close()
  expect stamp(open_tab("/")) == "On hold overhead wires"
}
