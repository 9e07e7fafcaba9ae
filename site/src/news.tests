import test_tabs { css, open_tab }
import ./helpers { answer, entry }

with test_tabs

test "the form says what a changed answer took off the list, and what it kept" {
  tab = open_tab("/")
  answer(tab, "East", ["Fence", "No, it stays up"])
  answer(tab, "North", ["Greenhouse"])
  expect tab.texts(css(".news p")) == ["Added Tag line · Plywood and blankets"]

  tab.click("Open lawn")
  expect tab.texts(css(".news p")) == [
    "Taken off Tag line · Plywood and blankets",
    "Kept Lowering rope and slings: fence stays up (east)",
  ]

  tab.click("Next: East")
  expect tab.count(css(".news p")) == 0
}

test "Undo goes back to a slip of the thumb, and restores all that it cleared" {
  tab = open_tab("/")
  expect tab.is_disabled("Undo")
  answer(tab, "North", ["Greenhouse", "Too heavy to hold", "In this tree", "Open lawn"])
  answer(tab, "West", ["Undo"])
  expect tab.is_visible("The north side") and tab.is_checked("In this tree")
  expect entry(tab, "North") == "Must be lowered greenhouse; heavy limbs; anchor in this tree"

  for _ in 0..3 { tab.click("Undo") }
  expect entry(tab, "North") == "Not surveyed (1 question open)" and tab.is_disabled("Undo")
}

test "wires can carry power and phone together, and each kind is unticked by itself" {
  tab = open_tab("/")
  tab.click("Example")
  answer(tab, "Wires", ["Yes, there are wires", "Power", "Phone or broadband"])
  expect entry(tab, "Wires") == "overhead wires; power line; phone line (1 question open)"
  expect tab.is_visible("Ring the electricity network") and tab.is_visible("Ring the phone company")

  answer(tab, "Wires", ["Can't tell", "Power"])
  expect entry(tab, "Wires") == "overhead wires; phone line; unidentified line (1 question open)"
  expect tab.texts(css(".news p")) == ["Kept Ring the electricity network: unidentified line"]
  expect tab.is_visible("Ring the electricity network") and tab.is_visible("Ring the phone company")
}
