import random
import test_tabs { BrowserTab, css, open_tab, wait }
import ./helpers {
  answer, click_each, delete_from_jobs, entry, fields, go_to, listed_jobs, open_from_jobs,
  open_three_jobs, overwrite, serial, stored_jobs, stray_crane, write_notes,
}
import ./questions { Question, Stop }

with test_tabs

test "an answer, its Undo and a note leave the jobs on either side as they were" {
  tab = open_three_jobs()
  (jobs, rows) = (stored_jobs(tab), listed_jobs(tab))
  open_from_jobs(tab, 2)
  answer(tab, "Work", ["Lift the crown"])
  tab.click("Undo")
  write_notes(tab, "Wasps")
  for _ in 0..2 {
    for number in [1, 3] { expect stored_jobs(tab).get(number) == jobs.get(number) }
    expect listed_jobs(tab) == rows and entry(tab, "Notes") == "Wasps"
    tab.reload()
  }
}

fn jobs_but(tab: BrowserTab, number: Int) -> Map<Int, Text> {
  var jobs = stored_jobs(tab)
  _ = jobs.swap_remove(number)
  jobs
}

// The controls are found on the page, so one that's added later is tried too.
test "nothing that can be pressed or typed on the form changes another job" {
  set_time_limit(120s)
  stop = each(Stop.all)
  tab = open_three_jobs()
  others = jobs_but(tab, 2)
  open_from_jobs(tab, 2)
  go_to(tab, stop.label)

  // Going from the bottom up reaches each follow-up before its cause is replaced.
  var ticked = Set<Text>()
  while tab.texts(css(".choice")).last_where(it => not ticked.has(it)) is some(label) {
    ticked.add(label)
    for target in [label[..], "Undo", label] {
      tab.click(target)
      expect jobs_but(tab, 2) == others
    }
  }

  for label in fields(tab) {
    tab.type(label, "Wasps")
    expect jobs_but(tab, 2) == others
  }

  for question in reverse Question.all {
    for label in tab.texts(css("#question-{question.name} :is(button, .choice:has(:checked))")) {
      tab.click(css("#question-{question.name} :is(button, .choice)", text: label))
      expect jobs_but(tab, 2) == others
    }
  }

  expect tab.count(css(".choice:has(:checked)")) == 0
  for place in 1..=tab.count(css("#walk footer button")) {
    go_to(tab, stop.label)
    button = css("#walk footer button:nth-of-type({place})")
    if tab.is_enabled(button) { tab.click(button) }
    expect jobs_but(tab, 2) == others
  }
}

type Step =
  | tick
  | undo
  | write
  | visit
  | search
  | retry
  | reload
  | toolbar
  | open
  | spare
  | delete
  | replant

// Returns the number of the one job that the step may change or delete.
fn take_step(tab: BrowserTab, step: Step, pick: Int) -> Int? {
  open = serial(tab).replace("No. ", "").to_int()
  numbers = stored_jobs(tab).keys()
  chosen = numbers[pick % numbers.size]
  name = "No. {chosen.zero_pad(4)}"
  match step {
    :tick => answer(tab, "North", ["Pond"])
    :undo => {
      answer(tab, "West", ["Fence"])
      while tab.is_enabled("Undo") { tab.click("Undo") }
    }
    :write => {
      go_to(tab, "Details")
      tab.type("Price quoted", "{pick}")
    }
    :visit => tab.click(css("[data-side=west] .caption"))
    :search => {
      tab.click("Jobs")
      tab.click(css("th button", text: "Customer"))
      tab.type(css("input[type=search]"), "ash")
      wait(1s)
    }
    :toolbar => {
      labels = tab.texts(css(".toolbar button"))
      tab.click(labels[pick % labels.size])
    }
    :open => {
      tab.click("Jobs")
      if tab.is_visible("Open {name}") { tab.click("Open {name}") }
    }
    :spare => click_each(tab, ["Jobs", "Delete {name}", "Cancel"])
    :delete => delete_from_jobs(tab, chosen)
    :retry => {
      tab.set_storage_full(true)
      answer(tab, "South", ["Pond"])
      tab.set_storage_full(false)
      wait(10s)
    }
    :reload => tab.reload()
    :replant => click_each(tab, ["Add tree", "Remove tree", "Remove"])
  }

  if tab.is_visible("Close") { tab.click("Close") }
  match step {
    :tick | :undo | :write | :retry | :replant => open
    :delete => chosen
    else => none
  }
}

// Two tabs take the steps, in a book whose first job is damaged.
fn expect_others_spared(steps: [(Bool, Step, Int)]) {
  first = open_three_jobs()
  first.click("Example")
  overwrite(first, 1, stray_crane)
  open_from_jobs(first, 3)
  second = open_tab("/")
  for (is_first, step, pick) in steps {
    before = stored_jobs(first)
    changed = take_step(if is_first { first } else { second }, step, pick)
    after = stored_jobs(first)
    for number, text in before { expect number == changed or after.get(number) == text }
  }
}

test "each kind of step, and each button of the toolbar, spares the other jobs" {
  set_time_limit(120s)
  pick = each(0..4)
  expect_others_spared(Step.all.map(step => (true, step, pick)))
}

// These are a few long walks, since opening the tabs for 200 generated ones takes ten minutes.
test "random steps in two tabs spare the other jobs" {
  set_time_limit(120s)
  var dice = random.new(each(1..=4))
  expect_others_spared(
    List.filled_by(
      40,
      _ => (dice.below(2) == 0, Step.all[dice.below(Step.all.size)], dice.below(100)),
    )
  )
}
