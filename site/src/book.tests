import random
import test_tabs { BrowserTab, css, open_tab, wait }
import ./example
import ./helpers {
  answer, block_headings, click_each, delete_from_jobs, entry, example_with_trees, fields, go_to,
  listed_jobs, open_from_jobs, open_on, serial, store_text, stored_jobs, stored_text, switch_to,
  write_notes,
}
import ./questions { Question, Stop }

with test_tabs

const gardens = [("Ash", "Pond"), ("Birch", "Fence"), ("Cedar", "Road")]

// Saves three jobs, each with a customer and an answer, and leaves the third open.
fn open_three_jobs() -> BrowserTab {
  tab = open_tab("/")
  for i, (customer, thing) in gardens {
    if i > 0 { tab.click("New job") }
    answer(tab, "East", [thing])
    go_to(tab, "Details")
    tab.type("Customer's name", customer)
  }

  // If filling in one job had wiped another, the tests would compare blanks with blanks.
  for i, (customer, thing) in gardens {
    text = stored_jobs(tab).get(i + 1) else panic("a job wasn't saved")
    for part in ["2027-03-01", customer, thing.lower_ascii()] { expect text.contains(part) }
  }

  tab
}

// Stores the text in place of a job's.
fn overwrite(tab: BrowserTab, number: Int, text: Str) {
  job = stored_jobs(tab).get(number) else panic("there's no such job")
  store_text(tab, stored_text(tab).replace(job, text))
}

const stray_crane =
  `{"details":{"customer":"Cedar"},"survey":{"answers":[{"stop":"north","choice":"crane"}]}}`

test "a damaged job is listed and kept until it's deleted, and the others open as they were" {
  tab = open_three_jobs()
  overwrite(tab, 3, stray_crane)
  tab.reload()
  expect tab.count(css(".alert")) == 0
  expect entry(tab, "Customer") == "Birch"
  expect entry(tab, "East") == "Not surveyed fence (1 question open)"
  open_from_jobs(tab, 1)
  expect entry(tab, "Customer") == "Ash"
  expect entry(tab, "East") == "Must be lowered pond (2 questions open)"

  tab.click("New job")
  answer(tab, "Work", ["Over 15m"])
  tab.reload()
  rows: List<Text> = [
    "No. 0004 No name yet Mar 1, 2027 On hold wires not checked yet Open",
    "No. 0003 Can't be read",
    "No. 0002 Birch Mar 1, 2027 On hold wires not checked yet Open",
    "No. 0001 Ash Mar 1, 2027 On hold wires not checked yet Open",
  ]
  expect listed_jobs(tab) == rows

  click_each(tab, ["Jobs", "Delete No. 0003", "Cancel"])
  expect stored_jobs(tab).get(3) == stray_crane
  click_each(tab, ["Delete No. 0003", "Delete", "Close"])
  expect listed_jobs(tab) == [rows[0], rows[2], rows[3]]
  expect tab.stored_keys(:unsent) == ["job-book"] and not stored_text(tab).contains("Cedar")
}

// Each is in the place of a whole job.
const damage = [
  stray_crane,
  `{"survey":{"answers":[{"stop":"west","choice":"lawn"},{"stop":"west","choice":"pond"}]}}`,
  `{"survey":{"answers":[{"stop":"west","choice":"trampoline"}]}}`,
  `{"survey":{"answers":[{"stop":"up","choice":"lawn"}]}}`,
  `{"survey":{"answers":[{"stop":"west"}]}}`,
  `{"survey":{}}`,
  `{"details":{"customer":"Cedar"}}`,
  `{"surveyed_on":"2027-02-30","details":{"notes":"\"Zoë\"\n🌳"},"survey":{"answers":[]}}`,
  `{"details":{"price":640.5},"extra":[true,{"deep":null}],"survey":{"answers":[]}}`,
  `"torn out"`,
  `[]`,
  `null`,
]

test "no damage to a job, wherever it is in the book, changes or hides another" {
  set_time_limit(120s)
  number = each(1..=3)
  tab = open_three_jobs()
  whole = stored_text(tab)
  var jobs = stored_jobs(tab), rows = listed_jobs(tab)
  rows[3 - number] = "No. 000{number} Can't be read"
  for text in damage {
    store_text(tab, whole)
    overwrite(tab, number, text)
    expect listed_jobs(tab) == rows
    tab.reload()
    expect listed_jobs(tab) == rows and tab.count(css(".alert")) == 0

    // The next save writes them all back as they were.
    tab.click("New job")
    jobs[number] = text
    var saved = stored_jobs(tab)
    expect saved.swap_remove(4) is not none
    expect saved == jobs
  }
}

// The page saved this book, and drew this sheet from it, when a job could only have one tree.
const one_tree_book: Str = embed "samples/one_tree_book.json"
const one_tree_sheet: Str = embed "samples/one_tree_sheet.txt"

fn open_one_tree_book() -> BrowserTab {
  store_text(open_tab("/"), one_tree_book.trim())
  open_tab("/")
}

test "a job from before there were several trees has the same sheet, before and after it's saved" {
  tab = open_one_tree_book()
  for _ in 0..2 {
    expect tab.count(css(".alert, .toast")) == 0
      and tab.value("Which tree") == "Copper beech on the corner"
    expect tab.texts(css("#sheet")) == [one_tree_sheet.lines().join(" ")]
    expect listed_jobs(tab)[1] == "No. 0001 Can't be read" and stored_jobs(tab)[1] == stray_crane
    answer(tab, "Work", ["Lift the crown"])
    tab.click("Undo")
    expect stored_text(tab) == one_tree_book.trim() and tab.stored_keys(:unsent) == ["job-book"]
    tab.reload()
  }
}

// The page reads this form of such a job, though it writes the older one.
test "a job with only T1 also opens from version 2, and isn't written again unless it changes" {
  var book = Book()
  _ = book.add(example.job())
  text = json.encode(book)
  expect text != to_text(book) and from_text(text) == book

  tab = open_on(example_with_trees(2))
  switch_to(tab, "T2")
  store_text(tab, text, is_heard: false)
  tab.type("Which tree", "A")
  expect stored_text(tab) == text and entry(tab, "Tree") == "Copper beech on the corner"
}

const blank_tree = `[2,{"name":"","survey":{"answers":[]}}]`

test "a tree that's added to an older job is saved, and damage to it is damage to the job" {
  tab = open_one_tree_book()
  tab.click("Add tree")
  tab.reload()
  expect block_headings(tab) == ["T1 Copper beech on the corner", "T2"]
  expect stored_jobs(tab)[1] == stray_crane

  with_crane = blank_tree.replace("[]", `[{"stop":"north","choice":"crane"}]`)
  overwrite(tab, 2, stored_jobs(tab)[2].replace(blank_tree, with_crane))
  tab.reload()
  expect listed_jobs(tab)[1..] == ["No. 0002 Can't be read", "No. 0001 Can't be read"]
}

test "a job whose trees are damaged, lost or misnumbered is kept unread" {
  var book = Book()
  _ = book.add(example.job())
  _ = book.change(2, job => job.garden.add())
  whole = to_text(book)
  job = json.parse(whole).at("jobs").item(1).item(1).raw()
  trees = json.parse(job.text()).at("survey").at("trees").json()
  thirteen = List.filled_by(13, i => blank_tree.replace("2", "{i + 1}")).join(",")
  (part, torn) = each(
    (trees[..], "[]"),
    (trees, "[{thirteen}]"),
    (blank_tree, blank_tree.replace("2", "1")),
    (blank_tree, blank_tree.replace("2", "0")),
    (blank_tree, blank_tree.replace("2", "14")),
    (blank_tree, blank_tree.replace("[]", `[{"stop":"access","choice":"drive"}]`)),
    (blank_tree, `[2,{"name":"Apple"}]`),
    (blank_tree, `[2,null]`),
    (blank_tree, `null`),
    (`"name":""`, `"name":7`),
    (`"access","choice":"side_gate"`, `"overhead","choice":"no_wires"`),
    (`"access":`, `"acess":`),
    (`"trees"`, `"tres"`),
    (`"survey":{"trees"`, `"survy":{"trees"`),
    (`"stet_version":2,`, ""),
    (`"stet_version":2`, `"stet_version":3`),
  )

  // This leaves numbers to spare, so that thirteen trees are refused for being too many.
  sound = job.text().replace(`"last_number":2`, `"last_number":13`)
  expect from_text(whole.replace(job.text(), sound))?.jobs.size == 2

  text = whole.replace(job.text(), sound.replace(part, torn))
  found = from_text(text) else panic("the whole book was refused")
  expect found.jobs.keys() == [1] and found.damaged.keys() == [2] and to_text(found) == text
}

test "an older book is saved with no second copy, in whatever order deletions left it" {
  tab = open_three_jobs()
  jobs = stored_jobs(tab)
  store_text(tab, "\{\"jobs\":[[3,{jobs[3]}],[2,{jobs[2]}]],\"last_number\":3\}")
  for _ in 0..2 {
    tab.reload()
    tab.click("Add tree")
    expect tab.stored_keys(:unsent) == ["job-book"]
  }
}

test "if no job can be read, there's a blank sheet under a new number" {
  tab = open_three_jobs()
  for number in 1..=3 { overwrite(tab, number, damage[number]) }
  tab.reload()
  expect serial(tab) == "No. 0004" and tab.count(css(".alert, .item")) == 0

  answer(tab, "North", ["Open lawn"])
  tab.reload()
  expect serial(tab) == "No. 0004" and entry(tab, "North") == "May drop open lawn"

  delete_from_jobs(tab, 4)
  expect listed_jobs(tab) == [
    "No. 0005 No name yet On hold wires not checked yet Open",
    "No. 0003 Can't be read",
    "No. 0002 Can't be read",
    "No. 0001 Can't be read",
  ]
  for number in 1..=3 { expect stored_jobs(tab).get(number) == damage[number] }
}

test "a tab that missed the damage to its job writes on neither that nor another, and says why" {
  tab = open_three_jobs()
  damaged = stored_text(tab).replace(`"road"`, `"crane"`)
  store_text(tab, damaged, is_heard: false)
  match each(0..3) {
    0 => tab.type("Notes for the crew", "W")  // The tab leaves the job at the first letter.
    1 => tab.click("Undo")
    else => answer(tab, "North", ["Open lawn"])
  }

  expect stored_text(tab) == damaged and tab.is_disabled("Undo")
  expect tab.is_visible("Job No. 0003 can't be read. This is No. 0002.")
}

test "an open tab doesn't call the old jobs a fresh book" {
  tab = open_three_jobs()
  store_text(tab, "torn")
  expect entry(tab, "Customer") == "Cedar" and not tab.has_text(css("body"), "fresh book")
}

const fresh_warning =
  "The jobs that were saved in this browser couldn't be read, so this is a fresh book."

const last_copy_warning = "The book saved in this browser couldn't be read, but this tab still has its jobs. Change any job to save them again."

test "the warning of a broken book says which jobs the tab has, until they're saved" {
  set_time_limit(120s)
  (is_reloaded, is_heard) = (each(false, true), each(false, true))
  tab = open_three_jobs()
  store_text(tab, "torn", is_heard: is_heard)
  if is_reloaded { tab.reload() }
  (warning, job_count) = if is_reloaded { (fresh_warning, 1) } else { (last_copy_warning, 3) }
  if is_reloaded or is_heard { expect tab.texts(css(".alert")) == [warning] }

  tab.set_storage_full(true)
  answer(tab, "North", ["Open lawn"])
  expect tab.texts(css(".alert")) == [warning] and listed_jobs(tab).size == job_count

  tab.set_storage_full(false)
  answer(tab, "West", ["Open lawn"])
  expect tab.count(css(".alert")) == 0 and stored_jobs(tab).size == job_count

  // A book that began fresh has old jobs of its own by now.
  store_text(tab, "torn again")
  expect tab.texts(css(".alert")) == [last_copy_warning]

  store_text(tab, none)
  store_text(tab, "torn")
  expect tab.texts(css(".alert")) == [fresh_warning] and tab.count(css(".zone.unsurveyed")) == 4
}

test "an answer, its Undo and a note leave the jobs on either side as they were" {
  tab = open_three_jobs()
  (jobs, rows) = (stored_jobs(tab), listed_jobs(tab))
  open_from_jobs(tab, 2)
  answer(tab, "Work", ["Lift the crown"])
  tab.click("Undo")
  write_notes(tab, "Wasps")
  for _ in 0..2 {
    for number in [1, 3] { expect stored_jobs(tab).get(number) == jobs.get(number) }
    expect listed_jobs(tab) == rows and entry(tab, "Notes") == "Wasps"
    tab.reload()
  }
}

fn jobs_but(tab: BrowserTab, number: Int) -> Map<Int, Text> {
  var jobs = stored_jobs(tab)
  _ = jobs.swap_remove(number)
  jobs
}

// The controls are found on the page, so one that's added later is tried too.
test "nothing that can be pressed or typed on the form changes another job" {
  set_time_limit(120s)
  stop = each(Stop.all)
  tab = open_three_jobs()
  others = jobs_but(tab, 2)
  open_from_jobs(tab, 2)
  go_to(tab, stop.label)

  // Going from the bottom up reaches each follow-up before its cause is replaced.
  var ticked = Set<Text>()
  while tab.texts(css(".choice")).last_where(it => not ticked.has(it)) is some(label) {
    ticked.add(label)
    for target in [label[..], "Undo", label] {
      tab.click(target)
      expect jobs_but(tab, 2) == others
    }
  }

  for label in fields(tab) {
    tab.type(label, "Wasps")
    expect jobs_but(tab, 2) == others
  }

  for question in reverse Question.all {
    for label in tab.texts(css("#question-{question.name} :is(button, .choice:has(:checked))")) {
      tab.click(css("#question-{question.name} :is(button, .choice)", text: label))
      expect jobs_but(tab, 2) == others
    }
  }

  expect tab.count(css(".choice:has(:checked)")) == 0
  for place in 1..=tab.count(css("#walk footer button")) {
    go_to(tab, stop.label)
    button = css("#walk footer button:nth-of-type({place})")
    if tab.is_enabled(button) { tab.click(button) }
    expect jobs_but(tab, 2) == others
  }
}

type Step =
  | tick
  | undo
  | write
  | visit
  | search
  | retry
  | reload
  | toolbar
  | open
  | spare
  | delete
  | replant

// Returns the number of the one job that the step may change or delete.
fn take_step(tab: BrowserTab, step: Step, pick: Int) -> Int? {
  open = serial(tab).replace("No. ", "").to_int()
  numbers = stored_jobs(tab).keys()
  chosen = numbers[pick % numbers.size]
  name = "No. {chosen.zero_pad(4)}"
  match step {
    :tick => answer(tab, "North", ["Pond"])
    :undo => {
      answer(tab, "West", ["Fence"])
      while tab.is_enabled("Undo") { tab.click("Undo") }
    }
    :write => {
      go_to(tab, "Details")
      tab.type("Price quoted", "{pick}")
    }
    :visit => tab.click(css("[data-side=west] .caption"))
    :search => {
      tab.click("Jobs")
      tab.click(css("th button", text: "Customer"))
      tab.type(css("input[type=search]"), "ash")
      wait(1s)
    }
    :toolbar => {
      labels = tab.texts(css(".toolbar button"))
      tab.click(labels[pick % labels.size])
    }
    :open => {
      tab.click("Jobs")
      if tab.is_visible("Open {name}") { tab.click("Open {name}") }
    }
    :spare => click_each(tab, ["Jobs", "Delete {name}", "Cancel"])
    :delete => delete_from_jobs(tab, chosen)
    :retry => {
      tab.set_storage_full(true)
      answer(tab, "South", ["Pond"])
      tab.set_storage_full(false)
      wait(10s)
    }
    :reload => tab.reload()
    :replant => click_each(tab, ["Add tree", "Remove tree", "Remove"])
  }

  if tab.is_visible("Close") { tab.click("Close") }
  match step {
    :tick | :undo | :write | :retry | :replant => open
    :delete => chosen
    else => none
  }
}

// Two tabs take the steps, in a book whose first job is damaged.
fn expect_others_spared(steps: [(Bool, Step, Int)]) {
  first = open_three_jobs()
  first.click("Example")
  overwrite(first, 1, stray_crane)
  open_from_jobs(first, 3)
  second = open_tab("/")
  for (is_first, step, pick) in steps {
    before = stored_jobs(first)
    changed = take_step(if is_first { first } else { second }, step, pick)
    after = stored_jobs(first)
    for number, text in before { expect number == changed or after.get(number) == text }
  }
}

test "each kind of step, and each button of the toolbar, spares the other jobs" {
  set_time_limit(120s)
  pick = each(0..4)
  expect_others_spared(Step.all.map(step => (true, step, pick)))
}

// These are a few long walks, since opening the tabs for 200 generated ones takes ten minutes.
test "random steps in two tabs spare the other jobs" {
  set_time_limit(120s)
  var dice = random.new(each(1..=4))
  expect_others_spared(
    List.filled_by(
      40,
      _ => (dice.below(2) == 0, Step.all[dice.below(Step.all.size)], dice.below(100)),
    )
  )
}
