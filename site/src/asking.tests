import test_tabs { BrowserTab, css, open_tab }
import ./helpers { answer, entry, go_to, note_of_change }
import ./survey { Survey }

with test_tabs

test "a greenhouse brings up lowering and an anchor, and unticking it takes them away" {
  tab = open_tab("/")
  answer(tab, "North", ["Open lawn", "Greenhouse", "In this tree"])
  expect not tab.is_checked("Open lawn") and tab.is_visible("Skip to East")
  expect tab.texts(css(".cause")) == ["greenhouse", "greenhouse"]
  expect tab.texts(css(".follow-up .prompt"))
    == ["How heavy are the branches to be lowered?", "Where is there a sound anchor for the rope?"]

  tab.click("Greenhouse")
  expect tab.count(css(".follow-up")) == 0
  tab.click("Greenhouse")
  expect not tab.is_checked("In this tree")
}

test "a choice that was made by mistake can be cleared" {
  tab = open_tab("/")
  answer(tab, "Work", ["Take the tree down", "Grind it out"])
  tab.click("Clear: What happens to the stump?")
  expect not tab.is_checked("Grind it out")
  tab.click("Take the tree down")
  expect not tab.is_checked("Take the tree down")
  expect tab.is_visible("2 questions left here") and not tab.is_visible("Grind it out")
}

test "wires can carry power and phone together, and each kind is unticked by itself" {
  tab = open_tab("/")
  tab.click("Example")
  answer(tab, "Wires", ["Yes, there are wires", "Power", "Phone or broadband"])
  expect entry(tab, "Wires") == "overhead wires; power line; phone line (1 question open)"
  expect tab.is_visible("Ring the electricity network") and tab.is_visible("Ring the phone company")

  answer(tab, "Wires", ["Can't tell", "Power"])
  expect entry(tab, "Wires") == "overhead wires; phone line; unidentified line (1 question open)"
  expect note_of_change(tab) == ["Kept Ring the electricity network: unidentified line"]
  expect tab.is_visible("Ring the electricity network") and tab.is_visible("Ring the phone company")
}

// Whether all of the focused box can be seen, between the top of the questions and the form's foot.
fn is_focus_in_sight(tab: BrowserTab) -> Bool {
  box = tab.bounding_box(css("input:focus"))
  top = max(0.0, tab.bounding_box(css(".questions")).y)
  top <= box.y and box.y + box.height <= tab.bounding_box(css(".foot")).y
}

test "ticking one more thing beneath a side doesn't scroll that list away" {
  set_time_limit(120s)
  tab = open_tab("/")
  tab.set_reduced_motion(true)
  answer(tab, "North", ["Fence", "No, it stays up", "Too heavy to hold"])
  tab.press_in("Pond", "space")
  expect is_focus_in_sight(tab)
}

test "whatever is ticked on a side stays in sight, in each of the form's layouts" {
  set_time_limit(120s)
  (width, height) = each((1280, 800), (1366, 650), (360, 560), (844, 340))
  tab = open_tab("/")
  tab.resize(width, height)
  tab.set_reduced_motion(true)
  go_to(tab, "North")
  var survey = Survey()
  for choice in Choice.all {
    if not survey.asks(:north, choice.question) { continue }
    tab.press_in(choice.label, "space")
    survey.give(Answer { stop: :north, choice })
    expect is_focus_in_sight(tab)
  }
}

test "the next question is brought into sight where there's room for both" {
  set_time_limit(120s)
  tab = open_tab("/")
  tab.resize(390, 800)
  tab.set_reduced_motion(true)
  answer(tab, "North", ["Road"])
  next = tab.bounding_box(css("#question-road"))
  expect next.y + next.height <= tab.bounding_box(css(".foot")).y and is_focus_in_sight(tab)
}
