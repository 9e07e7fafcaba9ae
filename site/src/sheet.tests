import test_tabs { BrowserTab, css, open_tab }
import ./helpers { answer, answer_everything, entry }

with test_tabs

fn stamp(tab: BrowserTab) -> Text { tab.texts(css(".stamp")).join("|") }

fn reason(tab: BrowserTab, item: Item) -> Text {
  tab.texts(css("[data-item={item.name}] .reason")).join("|")
}

test "a blank sheet clears nothing and loads nothing" {
  tab = open_tab("/")
  expect stamp(tab) == "On hold wires not checked yet"
  expect entry(tab, "Work") == "(2 questions open)"
  expect entry(tab, "West") == "Not surveyed (1 question open)"
  expect tab.count(css(".item")) == 0 and tab.is_visible(css(".blank"))
}

test "the sheet reads back a whole survey" {
  tab = open_tab("/")
  answer_everything(tab)
  answer(tab, "North", ["Greenhouse", "Too heavy to hold", "In this tree"])
  answer(tab, "South", ["Pavement", "Yes, there's a way round"])

  expect stamp(tab) == "Ready to load survey complete" and tab.count(css(".notice")) == 0
  expect entry(tab, "Work") == "crown reduction; tree of 6 to 15m"
  expect entry(tab, "North") == "Must be lowered greenhouse; heavy limbs; anchor in this tree"
  expect entry(tab, "East") == "May drop open lawn"
  expect entry(tab, "South") == "Drop on lookout's call pavement; pavement closed"
  expect entry(tab, "Wires") == "no wires seen"
  expect entry(tab, "Access") == "in by a drive or wide gate; all wood taken away"
  expect tab.texts(css(".kinds h4, .item")) == [
    "Cutting and climbing", "Saws, fuel and first-aid box", "Handsaws and loppers",
    "Climbing and rescue kits",
    "Lowering", "Lowering rope and slings", "Tag line", "Bollard and impact block", "Anchor strop",
    "Protection", "Plywood and blankets", "Barriers and footway signs",
    "Clearing up", "Chipper", "Log trolley",
    "Extra hands", "Lookout", "Second rope hand",
    "Arrange before the day", "Ask the council for a closure",
  ]
  expect reason(tab, :barriers) == "to keep walkers out from under: pavement (south)"
  expect reason(tab, :chipper) == "for the brushwood: all wood taken away"
}

test "kit stays until the last side that needs it is cleared" {
  tab = open_tab("/")
  answer(tab, "West", ["Pond"])
  answer(tab, "East", ["Pond"])
  answer(tab, "North", ["Greenhouse", "Too heavy to hold"])
  expect reason(tab, :lowering_rope)
    == "so nothing falls free: greenhouse (north), pond (east, west)"

  tab.click("Open lawn")
  expect entry(tab, "North") == "May drop open lawn"
  expect tab.texts(css(".item")) == ["Lowering rope and slings", "Tag line", "Pond net"]
  expect reason(tab, :lowering_rope) == "so nothing falls free: pond (east, west)"

  answer(tab, "East", ["Pond"])
  answer(tab, "West", ["Open lawn"])
  expect tab.count(css(".item")) == 0
  expect entry(tab, "East") == "Not surveyed (1 question open)"
}

test "wires, doubt and a cleared answer each hold a job that is otherwise ready" {
  tab = open_tab("/")
  answer_everything(tab)
  answer(tab, "Wires", ["Yes, there are wires", "Phone or broadband", "To the east"])
  expect stamp(tab) == "On hold overhead wires" and tab.is_visible(css(".hold"))
  expect entry(tab, "Wires") == "overhead wires; phone line; to the east"

  answer(tab, "Work", ["Take out dead wood"])
  expect stamp(tab) == "On hold overhead wires"

  answer(tab, "Wires", ["I can't be sure"])
  expect stamp(tab) == "On hold doubt about wires" and tab.is_visible(css(".hold"))
  expect tab.texts(css("[data-kind=office] .item")) == ["Have the wires checked"]

  tab.click(css(".clear"))
  expect stamp(tab) == "On hold wires not checked yet" and tab.is_visible(css(".hold"))
}

test "the sheet notices an open question, and a machine that can't get in" {
  tab = open_tab("/")
  answer_everything(tab)
  answer(tab, "Work", ["Take the tree down"])
  expect stamp(tab) == "Unfinished questions still open"
  expect entry(tab, "Work") == "dismantle; tree of 6 to 15m (1 question open)"

  tab.click("Grind it out")
  answer(tab, "Access", ["Through the house"])
  expect stamp(tab) == "Check access kit won't fit"
  expect tab.texts(css(".notice")) == ["The stump grinder is too wide for the way in."]

  tab.click("A side gate")
  expect stamp(tab) == "Ready to load survey complete"
}
