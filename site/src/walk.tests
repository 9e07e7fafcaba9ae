import test_tabs { BrowserTab, css, open_tab }
import ./helpers { answer, answer_everything, go_to }
import ./questions { Choice }
import ./survey { Answer, Survey }

with test_tabs

test "the form asks for the work, and then walks round the tree" {
  tab = open_tab("/")
  expect tab.texts(css(".prompt")) == ["What work is wanted?", "How tall is the tree?"]
  answer(tab, "Work", ["Reduce the crown", "6 to 15m"])
  for side in ["North", "East", "South", "West"] {
    tab.click("Next: {side}")
    expect tab.texts(css("#stop-heading")) == ["The {side.lower_ascii()} side"]
    expect tab.is_focused(css("#stop-heading")) and not tab.is_checked("Open lawn")
    expect tab.is_visible("1 question left here")
    tab.click("Open lawn")
    expect tab.texts(css(".prompt")) == ["What lies beneath this side?"]
    expect tab.is_visible("Nothing more to ask here")
  }

  expect tab.count(css(".marker.done")) == 5
  tab.click("Back")
  expect tab.is_visible("The south side") and tab.is_checked("Open lawn")
}

test "a greenhouse brings up lowering and an anchor, and unticking it takes them away" {
  tab = open_tab("/")
  answer(tab, "North", ["Open lawn", "Greenhouse", "In this tree"])
  expect not tab.is_checked("Open lawn") and tab.is_visible("Skip to East")
  expect tab.texts(css(".cause")) == ["greenhouse", "greenhouse"]
  expect tab.texts(css(".follow-up .prompt"))
    == ["How heavy are the branches to be lowered?", "Where is there a sound anchor for the rope?"]

  tab.click("Greenhouse")
  expect tab.count(css(".follow-up")) == 0
  tab.click("Greenhouse")
  expect not tab.is_checked("In this tree")
}

test "a choice that was made by mistake can be cleared" {
  tab = open_tab("/")
  answer(tab, "Work", ["Take the tree down", "Grind it out"])
  tab.click("Clear: What happens to the stump?")
  expect not tab.is_checked("Grind it out")
  tab.click("Take the tree down")
  expect not tab.is_checked("Take the tree down")
  expect tab.is_visible("2 questions left here") and not tab.is_visible("Grind it out")
}

test "the walk ends by going back for what was skipped" {
  tab = open_tab("/")
  answer_everything(tab)
  answer(tab, "South", ["Fence"])
  go_to(tab, "Details")
  expect tab.is_visible("1 stop unfinished")
  tab.click("Finish South")
  tab.click("Yes, the panels lift out")
  go_to(tab, "Details")
  tab.click("See the sheet")
  expect tab.is_focused(css("#sheet"))
}

// Whether all of the focused box can be seen, between the top of the questions and the form's foot.
fn is_focus_in_sight(tab: BrowserTab) -> Bool {
  box = tab.bounding_box(css("input:focus"))
  top = max(0.0, tab.bounding_box(css(".questions")).y)
  top <= box.y and box.y + box.height <= tab.bounding_box(css(".foot")).y
}

test "ticking one more thing beneath a side doesn't scroll that list away" {
  set_time_limit(120s)
  tab = open_tab("/")
  tab.set_reduced_motion(true)
  answer(tab, "North", ["Fence", "No, it stays up", "Too heavy to hold"])
  tab.press_in("Pond", "space")
  expect is_focus_in_sight(tab)
}

test "whatever is ticked on a side stays in sight, in each of the form's layouts" {
  set_time_limit(120s)
  (width, height) = each((1280, 800), (1366, 650), (360, 560), (844, 340))
  tab = open_tab("/")
  tab.resize(width, height)
  tab.set_reduced_motion(true)
  go_to(tab, "North")
  var survey = Survey()
  for choice in Choice.all {
    if not survey.asks(:north, choice.question) { continue }
    tab.press_in(choice.label, "space")
    survey.give(Answer { stop: :north, choice })
    expect is_focus_in_sight(tab)
  }
}

test "the next question is brought into sight where there's room for both" {
  set_time_limit(120s)
  tab = open_tab("/")
  tab.resize(390, 800)
  tab.set_reduced_motion(true)
  answer(tab, "North", ["Road"])
  next = tab.bounding_box(css("#question-road"))
  expect next.y + next.height <= tab.bounding_box(css(".foot")).y and is_focus_in_sight(tab)
}
