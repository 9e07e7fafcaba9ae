import test_tabs { BrowserTab, css, open_tab }
import ./garden { Garden }
import ./helpers {
  answer, answer_everything, block_headings, entry, example_with_trees, go_to, hold_notice, items,
  listed_jobs, note_of_change, notices, open_beech_and_apple, open_on, place, reason, remove_tree,
  stamp, switch_to, write_notes,
}
import ./loading
import ./questions { Choice }
import ./survey { Answer }

with test_tabs

test "a blank sheet clears nothing and loads nothing" {
  tab = open_tab("/")
  expect stamp(tab) == "On hold wires not checked yet"
  expect entry(tab, "Work") == "(2 questions open)"
  expect entry(tab, "West") == "Not surveyed (1 question open)"
  expect tab.count(css(".item")) == 0 and tab.is_visible(css(".blank"))
}

test "the sheet reads back a whole survey" {
  tab = open_tab("/")
  answer_everything(tab)
  answer(tab, "North", ["Greenhouse", "Too heavy to hold", "In this tree"])
  answer(tab, "South", ["Pavement", "Yes, there's a way round"])

  expect stamp(tab) == "Ready to load survey complete" and tab.count(css(".notice")) == 0
  expect entry(tab, "Work") == "crown reduction; tree of 6 to 15m"
  expect entry(tab, "North") == "Must be lowered greenhouse; heavy limbs; anchor in this tree"
  expect entry(tab, "East") == "May drop open lawn"
  expect entry(tab, "South") == "Drop on lookout's call pavement; pavement closed"
  expect entry(tab, "Wires") == "no wires seen"
  expect entry(tab, "Access") == "in by a drive or wide gate; all wood taken away"
  expect tab.texts(css(".kinds h4, .item")) == [
    "Cutting and climbing", "Saws, fuel and first-aid box", "Handsaws and loppers",
    "Climbing and rescue kits",
    "Lowering", "Lowering rope and slings", "Tag line", "Bollard and impact block", "Anchor strop",
    "Protection", "Plywood and blankets", "Barriers and footway signs",
    "Clearing up", "Chipper", "Log trolley",
    "Extra hands", "Lookout", "Second rope hand",
    "Arrange before the day", "Ask the council for a closure",
  ]
  expect reason(tab, :barriers) == "to keep walkers out from under: pavement (south)"
  expect reason(tab, :chipper) == "for the brushwood: all wood taken away"
}

test "kit stays until the last side that needs it is cleared" {
  tab = open_tab("/")
  answer(tab, "West", ["Pond"])
  answer(tab, "East", ["Pond"])
  answer(tab, "North", ["Greenhouse", "Too heavy to hold"])
  expect reason(tab, :lowering_rope)
    == "so nothing falls free: greenhouse (north), pond (east, west)"

  tab.click("Open lawn")
  expect entry(tab, "North") == "May drop open lawn"
  expect items(tab) == ["Lowering rope and slings", "Tag line", "Pond net"]
  expect reason(tab, :lowering_rope) == "so nothing falls free: pond (east, west)"

  answer(tab, "East", ["Pond"])
  answer(tab, "West", ["Open lawn"])
  expect tab.count(css(".item")) == 0
  expect entry(tab, "East") == "Not surveyed (1 question open)"
}

test "an anchor in a nearby tree brings the kit to climb it, however small this tree is" {
  tab = open_tab("/")
  tab.click("Example")
  answer(tab, "Work", ["Under 6m"])
  expect reason(tab, :climbing_kit) == ""
  answer(tab, "North", ["In a tree nearby"])
  expect reason(tab, :climbing_kit) == "to get into the crown: anchor in a nearby tree (north)"
  answer(tab, "Work", ["Over 15m"])
  expect reason(tab, :climbing_kit)
    == "to get into the crown: tree over 15m, anchor in a nearby tree (north)"
}

test "a crane brings cones and traffic management, and the cones stay for a road" {
  tab = open_tab("/")
  tab.click("Example")
  answer(tab, "East", ["Nothing I'd trust", "A crane, from the road"])
  expect reason(tab, :cones) == "to warn drivers: lifted out by crane (east)"
  expect reason(tab, :traffic_firm) == "for lights and the permit: lifted out by crane (east)"

  answer(tab, "West", ["Road", "Quiet enough to hold traffic"])
  answer(tab, "East", ["In this tree"])
  expect note_of_change(tab) == [
    "Taken off Book traffic management · Book the crane",
    "Kept Cones and road signs: road (west)",
  ]
  expect reason(tab, :cones) == "to warn drivers: road (west)" and reason(tab, :traffic_firm) == ""
}

test "wires, doubt and a cleared answer each hold a job that is otherwise ready" {
  tab = open_tab("/")
  answer_everything(tab)
  answer(tab, "Wires", ["Yes, there are wires", "Phone or broadband", "To the east"])
  expect stamp(tab) == "On hold overhead wires" and tab.is_visible(css(".hold"))
  expect entry(tab, "Wires") == "overhead wires; phone line; to the east"

  answer(tab, "Work", ["Take out dead wood"])
  expect stamp(tab) == "On hold overhead wires"

  answer(tab, "Wires", ["I can't be sure"])
  expect stamp(tab) == "On hold doubt about wires" and tab.is_visible(css(".hold"))
  expect tab.texts(css("[data-kind=office] .item")) == ["Have the wires checked"]

  tab.click(css(".clear"))
  expect stamp(tab) == "On hold wires not checked yet" and tab.is_visible(css(".hold"))
}

test "the sheet notices an open question, and a machine that can't get in" {
  tab = open_tab("/")
  answer_everything(tab)
  answer(tab, "Work", ["Take the tree down"])
  expect stamp(tab) == "Unfinished questions still open"
  expect entry(tab, "Work") == "dismantle; tree of 6 to 15m (1 question open)"

  tab.click("Grind it out")
  answer(tab, "Access", ["Through the house"])
  expect stamp(tab) == "Check access kit won't fit"
  expect notices(tab) == ["The stump grinder is too wide for the way in."]

  tab.click("A side gate")
  expect stamp(tab) == "Ready to load survey complete"
}

test "each tree has a block of its own, and they share one list" {
  var job = example_with_trees(3)
  job.garden.remove(2)
  job.garden.rename(3, "Apple")
  job.garden.give(3, Answer { stop: :work, choice: :small })
  job.garden.give(3, Answer { stop: :north, choice: :lawn })
  job.garden.give(3, Answer { stop: :overhead, choice: :wires_unsure })
  tab = open_on(job)
  expect block_headings(tab) == ["T1 Copper beech on the corner", "T3 Apple"]
  expect tab.texts(css(".top dt")) == ["Customer", "Site", "Surveyed", "Price"]
  expect entry(tab, "Work") == "crown reduction; tree over 15m|crown reduction; tree under 6m"
  expect entry(tab, "North")
    == "Must be lowered greenhouse; heavy limbs; anchor in this tree|May drop open lawn"
  expect tab.texts(css("[data-side=north] .caption")) == ["LOWER", "DROP"]
  expect entry(tab, "Wires") == "no wires seen|doubt about wires"
  expect entry(tab, "Access") == "in by a side gate; logs left, the rest chipped"
  expect reason(tab, :lowering_rope)
    == "so nothing falls free: T1 greenhouse (north), fence stays up (east); T3 fence stays up (east)"
}

test "two finished trees make one job that's ready, with one list" {
  tab = open_beech_and_apple()
  expect stamp(tab) == "Ready to load survey complete" and tab.count(css(".item")) == 21
  expect reason(tab, :lowering_rope)
    == "so nothing falls free: T1 greenhouse (north), fence stays up (east); T2 greenhouse (north)"

  tab.reload()
  expect place(tab) == "T2 Wires"
  tab.click("Next: Access")
  expect tab.is_visible("Back to the truck") and tab.is_checked("A side gate")
}

test "the notices name their trees, and wires shade only their own tree" {
  tab = open_beech_and_apple()
  answer(tab, "Access", ["Through the house"])
  expect stamp(tab) == "Check access kit won't fit"
  expect notices(tab) == ["The stump grinder is too wide for the way in (T2)."]

  switch_to(tab, "T1")
  answer(tab, "Wires", ["I can't be sure"])
  switch_to(tab, "T2")
  answer(tab, "Wires", ["Yes, there are wires", "Power", "To the west"])
  expect stamp(tab) == "On hold overhead wires"
  expect tab.texts(css(".hold")) == ["{hold_notice} Held by T1, T2."]
  expect entry(tab, "West") == "May drop open lawn|Wires: do not cut open lawn"
  expect reason(tab, :check_wires)
    == "before anyone is sent: T1 doubt about wires; T2 overhead wires"
  expect listed_jobs(tab, part: "td:has(.badge)")[0] == "On hold overhead wires"
}

test "a gap in the notes is saved as it was typed, and the sheet shows up to twenty blank lines" {
  set_time_limit(120s)
  tab = open_tab("/")
  typed = "Dog{"\n".repeat(each(30, 20) + 1)}Gate"
  write_notes(tab, typed)
  tab.reload()
  expect tab.value("Notes for the crew") == typed

  // The tab reads any gap as one space, so this goes by its height.
  height = tab.bounding_box(css("[data-entry=Notes] dd")).height
  write_notes(tab, "Dog\n{"and\n".repeat(20)}Gate")
  expect tab.bounding_box(css("[data-entry=Notes] dd")).height == height
}

test "a job whose only tree is T2 still numbers it, on the form, in the note and on the sheet" {
  tab = open_beech_and_apple()
  remove_tree(tab, "T1")
  answer(tab, "East", ["Pond"])
  answer(tab, "North", ["Open lawn"])
  expect tab.texts(css("#stop-heading")) == ["T2 · The north side"]
  expect note_of_change(tab) == [
    "Taken off Light pulley · Anchor strop · Plywood and blankets",
    "Kept Lowering rope and slings: T2",
    "Kept Tag line: T2",
  ]

  answer(tab, "Wires", ["I can't be sure"])
  tab.reload()
  expect block_headings(tab) == ["T2 Apple"] and notices(tab) == ["{hold_notice} Held by T2."]
  expect tab.texts(css(".top dt")) == ["Customer", "Site", "Surveyed", "Price"]
  expect not tab.is_visible("Print T2")
}

// The proofs know a choice by its name, and can't tell if it has been given another one's label.
test "the words that are ticked on the form lead to the right words on the sheet" {
  (thing, reply, words) = each(
    ("Flower beds", "Yes, board them", "May drop flower beds; beds boarded over"),
    ("Fence", "Yes, the panels lift out", "May drop fence; fence panels lift out"),
    ("Parked cars", "Yes, before we arrive", "May drop parked cars; cars to be moved"),
    ("Next door", "Yes, agreed", "Drop on lookout's call next door's garden; neighbour has agreed"),
    ("Pavement", "Yes, there's a way round", "Drop on lookout's call pavement; pavement closed"),
    ("Road", "Quiet enough to hold traffic", "Drop on lookout's call road; quiet road"),
  )

  tab = open_tab("/")
  answer(tab, "West", [thing, reply])
  expect entry(tab, "West") == words
}

// The proofs stop at the values, so this holds what's drawn against them.
fn expect_drawn(tab: BrowserTab, survey: Survey, here: Stop) {
  expect tab.texts(css(".prompt")) == survey.questions(here).map(it => "{it.prompt}")
  expect tab.texts(css(".choice:has(:checked)")) == survey.choices(here).map(it => "{it.label}")
  expect tab.texts(css(".zone")) == sides.map(side => "{verdicts.zone(survey, side).label}")

  garden = Garden.of_one_tree("", survey)
  earned = verdicts.stamp(garden)
  expect stamp(tab) == "{earned.title} {earned.detail}"
  expect tab.is_visible(css(".hold")) == earned.is_hold

  lines = loading.list(garden)
  expect tab.texts(css(".kinds li"))
    == lines.map(it => "{it.item.label} {it.item.purpose}: {wording.reasons(it.reasons, false)}")
}

// Ticks the choice, after whichever ones it takes to bring up its question.
fn reach(tab: BrowserTab, edit survey: Survey, stop: Stop, choice: Choice) {
  if not survey.asks(stop, choice.question) {
    cause = Choice.all.first_where(it => questions.brings_up(it, choice.question)) else return
    reach(tab, edit survey, stop, cause)
    if not survey.has(stop, cause) { return }  // The choice belongs to another stop.
  }

  tab.click(choice.label)
  survey.give(Answer { stop, choice })
  expect_drawn(tab, survey, stop)
}

test "as every choice is ticked at every stop, the page shows what the rules work out" {
  set_time_limit(120s)
  tab = open_tab("/")
  var survey = Survey(), ticked = Set<Choice>()
  for stop in Stop.all {
    go_to(tab, stop.label)
    for choice in Choice.all {
      reach(tab, edit survey, stop, choice)
      if survey.has(stop, choice) { ticked.add(choice) }
    }

    tab.reload()
    expect_drawn(tab, survey, stop)
  }

  expect ticked.size == Choice.all.size
}
