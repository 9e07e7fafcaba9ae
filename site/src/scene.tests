import test_tabs { css, open_tab }
import ./helpers { answer }

with test_tabs

test "a branch only falls in the picture where the plan lets it" {
  tab = open_tab("/")
  answer(tab, "East", ["Fence"])
  expect tab.attribute(css(".scene .thing"), "href") == "./pictures/fence.svg"
  expect tab.texts(css(".verdict")) == ["Not surveyed"] and tab.count(css(".log")) == 0

  tab.click("Yes, the panels lift out")
  expect tab.texts(css(".verdict")) == ["May drop"] and tab.count(css(".falling .log")) == 1

  tab.click("No, it stays up")
  expect tab.texts(css(".verdict")) == ["Must be lowered"]
  expect tab.count(css(".lowered .log")) == 1 and tab.count(css(".falling")) == 0

  tab.click("Nothing I'd trust")
  expect tab.count(css(".log")) == 0
}

test "the form says not to cut under wires, and shows no branch coming down" {
  tab = open_tab("/")
  answer(tab, "Wires", ["Yes, there are wires", "To the east"])
  answer(tab, "East", [each("Open lawn", "Pond", "Fence")])
  expect tab.texts(css(".verdict")) == ["Wires: do not cut"] and tab.count(css(".log")) == 0
}

test "the picture has wires when they're seen or suspected" {
  tab = open_tab("/")
  answer(tab, "Wires", ["I can't be sure"])
  expect tab.count(css(".overhead.unsure")) == 1
  tab.click("Yes, there are wires")
  expect tab.count(css(".overhead")) == 1 and tab.count(css(".unsure")) == 0
  tab.click("None, I've looked all round")
  expect tab.count(css(".overhead")) == 0
}
