import test_tabs { css, open_tab }
import ./helpers {
  answer, answer_everything, click_each, entry, example_with_trees, go_to, open_on, place,
  switch_to,
}

with test_tabs

test "the walk goes round each tree and then to Access, and Back retraces it" {
  var job = example_with_trees(3)
  job.garden.remove(2)
  tab = open_on(job)
  var route = List<Text>()
  for tag in ["T1", "T3"] {
    for stop in ["Work", "North", "East", "South", "West", "Wires"] { route.push("{tag} {stop}") }
  }

  route += ["T3 Access", "T3 Details"]
  for next in route[1..] {
    tab.click(if next == "T3 Work" { "Next: T3 Work" } else { "Next: {next[3..]}" })
    expect place(tab) == next
  }

  for previous in reverse route[..route.size - 1] {
    tab.click("Back")
    expect place(tab) == previous
  }

  expect not tab.is_visible("Back")
  go_to(tab, "Access")
  tab.click("Back")
  expect place(tab) == "T3 Wires"
}

test "switching trees keeps the stop, unless that's at the truck, and a reload keeps both" {
  tab = open_on(example_with_trees(2))
  go_to(tab, "West")
  switch_to(tab, "T2")
  tab.click("Pond")
  tab.reload()
  expect place(tab) == "T2 West" and tab.texts(css("#stop-heading")) == ["T2 · The west side"]
  expect entry(tab, "West") == "May drop open lawn|Must be lowered pond (2 questions open)"
  expect tab.texts(css(".tag:not(.done)")) == ["T2"]

  tag = each("T1", "T2")
  go_to(tab, "Access")
  switch_to(tab, tag)
  expect place(tab) == "{tag} Work"
}

test "the walk ends by going back for what was skipped" {
  tab = open_tab("/")
  answer_everything(tab)
  answer(tab, "South", ["Fence"])
  go_to(tab, "Details")
  expect tab.is_visible("1 stop unfinished")
  tab.click("Finish South")
  tab.click("Yes, the panels lift out")
  go_to(tab, "Details")
  tab.click("See the sheet")
  expect tab.is_focused(css("#sheet"))
}

test "the walk ends by offering each unfinished stop in turn, and Access only once" {
  tab = open_on(example_with_trees(2))
  go_to(tab, "Access")
  tab.click("Clear: What happens to the wood?")
  answer(tab, "West", ["Open lawn"])
  switch_to(tab, "T2")
  answer(tab, "Work", ["Reduce the crown"])
  for (left, offer, choice) in [
    ("3 stops", "Finish T1 West", "Open lawn"),
    ("2 stops", "Finish T2 Work", "Lift the crown"),
    ("1 stop", "Finish Access", "Take it all away"),
  ] {
    go_to(tab, "Details")
    expect tab.is_visible("{left} unfinished")
    click_each(tab, [offer, choice])
  }

  go_to(tab, "Details")
  tab.click("See the sheet")
}
