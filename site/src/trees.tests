import random
import test_tabs { BrowserTab, css, open_tab }
import ./book { from_text }
import ./garden { Garden }
import ./helpers {
  answer, block_headings, change_unheard, click_each, delete_from_jobs, entry, example_with_trees,
  go_to, hold_notice, items, notices, open_beech_and_apple, open_on, place, reason, remove_tree,
  serial, stamp, store_text, stored_book, switch_to,
}
import ./survey { Answer }

with test_tabs

test "an added tree is blank and holds the job, and Undo frees its number" {
  tab = open_tab("/")
  tab.click("Example")
  (sheet, kit) = (tab.texts(css("#sheet")), items(tab))
  tab.click("Add tree")
  expect place(tab) == "T2 Work"
    and tab.count(css(":checked")) == 0
    and tab.value("Which tree") == ""
  expect stamp(tab) == "On hold wires not checked yet"
  expect notices(tab) == ["{hold_notice} Held by T2."]
  expect tab.texts(css("[data-tree=T2] .zone")) == List<Text>.filled(4, "Not surveyed")
  expect tab.texts(css("[data-tree=T1] .caption")) == ["LOWER", "LOWER", "LOOKOUT", "DROP"]
  expect items(tab) == kit and kit.size == 17
  expect reason(tab, :plywood) == "to cover the glass: T1 greenhouse (north)"
  expect reason(tab, :barrow) == "as the truck stays outside: in by a side gate"

  tab.click("Undo")
  expect tab.texts(css("#sheet")) == sheet and not sheet[0].contains("T1")
  expect stamp(tab) == "Ready to load survey complete"
  expect place(tab) == "T1 Work" and tab.count(css(".toast")) == 0
  tab.click("Add tree")
  expect place(tab) == "T2 Work"
}

test "removing a tree asks first, takes off its kit, and can be undone" {
  tab = open_beech_and_apple()
  sheet = tab.texts(css("#sheet"))
  switch_to(tab, "T1")
  tab.click("Remove tree")
  expect tab.is_visible("Remove T1 (Copper beech on the corner)?")
  tab.click("Cancel")
  expect tab.texts(css("#sheet")) == sheet

  remove_tree(tab, "T1")
  taken_off = [
    "Handsaws and loppers", "Climbing and rescue kits", "60m ropes and throwline",
    "Bollard and impact block", "Barriers and footway signs", "Lookout", "Second rope hand",
    "Ask the council for a closure",
  ]
  expect tab.texts(css(".news .removed")) == ["Taken off {taken_off.join(" · ")}"]
  expect block_headings(tab) == ["T2 Apple"] and tab.is_disabled("Remove tree")
  expect place(tab) == "T2 Work" and tab.count(css(".toast")) == 0
  expect reason(tab, :plywood) == "to cover the glass: T2 greenhouse (north)"
  expect entry(tab, "Customer") == "Mrs Achebe (example)"
  expect entry(tab, "Access") == "in by a side gate; logs left, the rest chipped"

  tab.click("Undo")
  expect tab.texts(css("#sheet")) == sheet and place(tab) == "T1 Wires"

  // With only T1 left, the note is worded as it is for any such job.
  remove_tree(tab, "T2")
  expect tab.texts(css(".news .kept")).last() == "Kept Plywood and blankets: greenhouse (north)"
  tab.reload()
  tab.click("Add tree")
  expect place(tab) == "T3 Work"
}

test "the question leaves out the spaces round a tree's name, and a name that's only spaces" {
  tab = open_tab("/")
  tab.click("Add tree")
  for (name, question) in [("   ", "Remove T2?"), ("  Ash  ", "Remove T2 (Ash)?")] {
    tab.type("Which tree", name)
    tab.click("Remove tree")
    expect tab.is_visible(question)
    tab.click("Cancel")
  }
}

test "a yes removes no other tree if the one that was named has gone, or its job has" {
  first = open_on(example_with_trees(3))
  click_each(first, ["New job", "Add tree", "Add tree", "Remove tree"])
  second = open_tab("/")
  is_job_deleted = each(false, true)
  if is_job_deleted { delete_from_jobs(second, 3) } else { remove_tree(second, "T3") }

  first.click("Remove")
  expect first.count(css(".block")) == if is_job_deleted { 3 } else { 2 }
  expect first.is_disabled("Undo")
}

test "a yes removes nothing from a later job that was opened under the question" {
  first = open_tab("/")
  click_each(first, ["Add tree", "Remove tree"])
  second = open_tab("/")
  click_each(second, ["New job", "Add tree"])
  click_each(first, ["Open it", "Remove"])
  expect serial(first) == "No. 0002" and first.count(css(".tag")) == 2
}

test "a yes doesn't remove a newer tree that has the same number" {
  first = open_tab("/")
  click_each(first, ["Example", "Add tree"])
  second = open_tab("/")
  switch_to(second, "T2")
  second.click("Remove tree")
  click_each(first, ["Undo", "Add tree"])
  first.type("Which tree", "Willow")
  answer(first, "Wires", ["Yes, there are wires", "Power"])
  second.click("Remove")
  for tab in [first, second] {
    expect block_headings(tab) == ["T1 Copper beech on the corner", "T2 Willow"]
    expect stamp(tab) == "On hold overhead wires"
    expect notices(tab) == ["{hold_notice} Held by T2."]
  }

  expect second.is_visible("T2 has changed, so it wasn't removed.")

  switch_to(second, "T2")
  second.click("Remove tree")
  switch_to(first, "T1")
  go_to(first, "Work")
  first.type("Which tree", "Beech")
  second.click("Remove")
  expect entry(first, "Tree") == "Beech" and stamp(first) == "Ready to load survey complete"
}

const pond = Answer { stop: :west, choice: :pond }
const lawn = Answer { stop: :west, choice: :lawn }

type ChangeWhileAsked = rename | answer | withdraw | replace | tick_again | other_tree | access

fn Garden.undergo(edit self, change: ChangeWhileAsked) {
  match change {
    :rename => @rename(2, "Willow")
    :answer => @give(2, pond)
    :withdraw => @withdraw(2, lawn)
    :replace => {
      @go_back_to(example_with_trees(1).garden)
      _ = @add()
    }
    // The tree has the same answers, in another order.
    :tick_again => for it in [pond, lawn] { @give(2, it) }
    :other_tree => @give(1, pond)
    :access => @give(2, Answer { stop: :access, choice: :drive })
  }
}

test "a yes removes a tree just when it's as it was, whether or not the tab heard of the change" {
  set_time_limit(120s)
  (change, is_heard) = (each(ChangeWhileAsked.all), each(false, true))
  tab = open_on(example_with_trees(2))
  switch_to(tab, "T2")
  tab.click("Remove tree")
  stored = change_unheard(tab, garden => garden.undergo(change))
  if is_heard { store_text(tab, stored + " ") }
  tab.click("Remove")

  is_kept = change is :rename | :answer | :withdraw | :replace
  expect tab.is_visible("T2 has changed, so it wasn't removed.") == is_kept
  expect place(tab) == if is_kept { "T2 Work" } else { "T1 Work" }
  if is_kept {
    expect tab.is_disabled("Undo")
    expect stored_book(tab) == from_text(stored)
  }

  tab.reload()
  expect tab.count(css(".tag")) == if is_kept { 2 } else { 1 }
}

test "a tab that missed a change can't reuse a number, add a thirteenth or remove the only tree" {
  tab = open_on(example_with_trees(2))
  _ = change_unheard(tab, garden => garden.remove(2))
  remove_tree(tab, "T1")
  expect tab.texts(css(".tag")) == ["T1"]

  _ = change_unheard(tab, garden => _ = garden.add())
  tab.click("Add tree")
  expect place(tab) == "T4 Work" and tab.is_disabled("Undo")

  _ = change_unheard(tab, garden => for _ in 0..9 { _ = garden.add() })
  tab.click("Add tree")
  expect place(tab) == "T4 Work" and tab.count(css(".tag")) == 12
}

test "each of twelve trees can be reached on a phone" {
  set_time_limit(120s)
  width = each(340, 375)
  var job = example_with_trees(12)
  job.garden.rename(12, "Llanfairpwllgwyngyll".repeat(5))
  job.garden.give(11, Answer { stop: :overhead, choice: :wires })  // This gives the longest button.
  tab = open_on(job)
  tab.resize(width, 667)
  go_to(tab, "Wires")
  for number in 1..=12 {
    switch_to(tab, "T{number}")
    expect place(tab) == "T{number} Wires"
    for part in ["html", "#tree-bar", ".trees", "#walk footer"] {
      expect not tab.overflows_horizontally(css(part))
    }
  }
}

test "twelve trees like the example's need its seventeen items, and fill the job" {
  tab = open_on(example_with_trees(12))
  expect tab.is_disabled("Add tree") and tab.count(css(".item")) == 17
  remove_tree(tab, "T12")
  tab.click("Add tree")
  expect place(tab) == "T13 Work" and tab.is_disabled("Add tree")
}

// What the sheet says of each tree, by its tag.
fn blocks(tab: BrowserTab) -> Map<Text, Text> {
  Map.of(tab.texts(css(".block")), text => ("{text.cut(' ').0}", text))
}

// T1 and T2 are never removed, so that the sheet always has headings.
test "random work on a tree, in either of two tabs, leaves every other tree as it was" {
  set_time_limit(120s)
  var dice = random.new(each(1..=2))
  tabs = [open_on(example_with_trees(3)), open_tab("/")]
  for turn in 0..25 {
    tab = tabs[dice.below(2)]
    before = blocks(tab)
    tag = before.keys()[dice.below(before.size)]
    switch_to(tab, tag)
    match dice.below(6) {
      0 => answer(tab, "North", ["Pond"])
      1 => answer(tab, "Wires", ["Yes, there are wires", "To the west"])
      2 => {
        answer(tab, "East", ["Open lawn", "Road"])
        tab.click("Undo")
      }
      3 => {
        go_to(tab, "Work")
        tab.type("Which tree", "{turn}")
      }
      4 if tag != "T1" and tag != "T2" => remove_tree(tab, tag)
      else => tab.click("Add tree")
    }

    after = blocks(tabs[0])
    expect blocks(tabs[1]) == after
    for other, text in before { expect other == tag or after.get(other) == text }
  }
}
