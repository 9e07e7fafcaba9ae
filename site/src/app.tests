import test_tabs { css, open_tab }
import ./helpers {
  answer, click_each, entry, go_to, items, listed_jobs, note_of_change, reason, stamp,
}
import ./questions { Question, Stop }

with test_tabs

test "the survey in README.md runs as it's shown there" {
  set_time_limit(120s)
  tab = open_tab("/")
  expect stamp(tab) == "On hold wires not checked yet"
  tab.type("Which tree", "Oak")
  click_each(tab, ["Reduce the crown", "6 to 15m"])
  click_each(tab, ["Next: North", "Greenhouse", "One person could hold them", "In this tree"])
  for side in ["East", "South", "West"] { click_each(tab, ["Next: {side}", "Open lawn"]) }
  click_each(tab, ["Next: Wires", "None, I've looked all round"])
  click_each(tab, ["Next: Access", "A drive or wide gate", "Take it all away", "Next: Details"])
  tab.type("Customer's name", "Mr Okoro")
  click_each(tab, ["See the sheet", "Print"])

  tab.set_printing(true)
  expect stamp(tab) == "Ready to load survey complete" and not tab.is_visible(css("#walk"))
  expect entry(tab, "North") == "Must be lowered greenhouse; light branches; anchor in this tree"
  expect items(tab).size == 10 and reason(tab, :plywood) == "to cover the glass: greenhouse (north)"

  tab.set_printing(false)
  answer(tab, "North", ["Open lawn"])
  expect note_of_change(tab) == [
    "Taken off Lowering rope and slings · Tag line · Light pulley · Anchor strop · Plywood and blankets",
  ]
  tab.click("Undo")
  expect items(tab).size == 10
}

test "every stop and the sheet fit a small phone" {
  set_time_limit(120s)
  tab = open_tab("/")
  tab.resize(340, 700)
  tab.click("Example")
  go_to(tab, "Details")
  tab.type("Site address", "Llanfairpwllgwyngyll".repeat(5))
  for stop in Stop.all {
    go_to(tab, stop.label)
    expect not tab.overflows_horizontally(css("html"))
    expect not tab.overflows_horizontally(css("#walk footer"))
  }

  // Nothing is left off the sheet to make it fit.
  on_phone = tab.texts(css("#sheet"))
  tab.resize(1280, 800)
  expect tab.texts(css("#sheet")) == on_phone
}

test "with no signal, the page opens on its saved job and goes on saving" {
  set_time_limit(120s)
  tab = open_tab("/")
  tab.click("Example")
  tab.set_network(:offline)
  tab.reload()
  expect stamp(tab) == "Ready to load survey complete"

  answer(tab, "Wires", ["I can't be sure"])
  tab.reload()
  expect stamp(tab) == "On hold doubt about wires"
  expect listed_jobs(tab, part: "td:has(.badge)")
    == ["On hold doubt about wires", "On hold wires not checked yet"]
}

const public_files = embed "../public/"

fn kept_files() -> List<Text> { config.offline?.files else [] }

test "every file in public/ is kept for when there's no signal" {
  expect kept_files().sorted() == public_files.map(((name, _)) => "{name}").sorted()
}

test "each thing that can lie beneath a side has a picture that's kept" {
  thing = each(Question.beneath.choices())
  expect kept_files().has("pictures/{thing.name}.svg")
}

test "random clicks, typing and reloads never break the page" {
  set_time_limit(120s)
  tab = open_tab("/")
  tab.click("Example")
  tab.run_random_steps(300)
}
