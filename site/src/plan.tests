import test_tabs { BrowserTab, css, open_tab }
import ./helpers { answer, entry, example_with_trees, open_on, place, reason, stamp }

with test_tabs

// The word on each quarter and what it is filled with, clockwise from north.
fn quarters(tab: BrowserTab) -> List<Text> {
  sides.map(side => {
    word = tab.texts(css("[data-side={side.name}] .caption")).join("|")
    fill = tab.attribute(css("[data-side={side.name}] .quarter"), "fill") else "none"
    "{word} {fill.replace("url(#", "").replace(")", "")}"
  })
}

// Which way from the trunk something is drawn, as it's measured on the screen.
fn direction(tab: BrowserTab, selector: Str) -> Str {
  (box, trunk) = (tab.bounding_box(css(selector)), tab.bounding_box(css(".plan .trunk")))
  right = box.x + box.width / 2.0 - trunk.x - trunk.width / 2.0
  down = box.y + box.height / 2.0 - trunk.y - trunk.height / 2.0
  if right.abs() > down.abs() {
    return if right > 0.0 { "right" } else { "left" }
  }

  if down > 0.0 { "down" } else { "up" }
}

test "each quarter is shaded by its own side's answers" {
  tab = open_tab("/")
  expect quarters(tab) == ["? #c4bd9f", "? #c4bd9f", "? #c4bd9f", "? #c4bd9f"]

  answer(tab, "North", ["Greenhouse"])
  answer(tab, "East", ["Open lawn"])
  answer(tab, "South", ["Road", "Quiet enough to hold traffic"])
  answer(tab, "West", ["Fence"])
  expect quarters(tab) == ["LOWER crosshatch", "DROP dots", "LOOKOUT stripes", "? #c4bd9f"]

  tab.click("Yes, the panels lift out")
  answer(tab, "East", ["Open lawn"])
  expect quarters(tab) == ["LOWER crosshatch", "? #c4bd9f", "LOOKOUT stripes", "DROP dots"]
  spoken =
    "North: Must be lowered. East: Not surveyed. South: Drop on lookout's call. West: May drop."
  expect tab.attribute(css(".plan"), "aria-label") == "Plan of the crown. {spoken}"
}

test "a side that wires pass isn't to be cut, until that tick goes" {
  tab = open_tab("/")
  tab.click("Example")
  answer(tab, "Wires", ["Yes, there are wires", "Power", "To the north", "To the west"])
  expect entry(tab, "West") == "Wires: do not cut open lawn"
  expect entry(tab, "North") == "Wires: do not cut greenhouse; heavy limbs; anchor in this tree"
  expect quarters(tab) == ["WIRES sparks", "LOWER crosshatch", "LOOKOUT stripes", "WIRES sparks"]
  expect reason(tab, :plywood) == "to cover the glass: greenhouse (north)"

  tab.click("To the west")
  expect entry(tab, "West") == "May drop open lawn"
  tab.click("I can't be sure")
  expect entry(tab, "North") == "Must be lowered greenhouse; heavy limbs; anchor in this tree"
  expect stamp(tab) == "On hold doubt about wires"
}

test "wires mark a side that hasn't been surveyed, and leave its question open" {
  tab = open_tab("/")
  answer(tab, "Wires", ["Yes, there are wires", "To the east"])
  expect entry(tab, "East") == "Wires: do not cut (1 question open)"
  for side in ["North", "South", "West"] {
    expect entry(tab, side) == "Not surveyed (1 question open)"
  }
}

test "a side's shading, its word and its wires all lie where a compass would put them" {
  tab = open_tab("/")
  answer(tab, "Wires", ["Yes, there are wires"])
  for (side, way) in [("north", "up"), ("east", "right"), ("south", "down"), ("west", "left")] {
    tab.click("To the {side}")
    expect direction(tab, ".plan .wires") == way
    expect direction(tab, "[data-side={side}] .quarter") == way
    expect direction(tab, "[data-side={side}] .caption") == way
    tab.click("To the {side}")
  }

  expect tab.count(css(".plan .wires")) == 0
}

test "a click on the plan goes to that side's questions" {
  tab = open_tab("/")
  tab.click(css("[data-side=west] .caption"))
  expect tab.texts(css("#stop-heading")) == ["The west side"]
  expect tab.texts(css(".here .compass")) == ["W"]
}

test "a side of any plan opens that tree there" {
  tab = open_on(example_with_trees(3))
  tab.click(css("[data-tree=T2] [data-side=east] .caption"))
  expect place(tab) == "T2 East"
  expect tab.count(css(".here")) == 1 and tab.texts(css("[data-tree=T2] .here .compass")) == ["E"]
}
