import test_tabs { BrowserTab, css, open_tab }
import ./helpers { answer, entry }

with test_tabs

const gardens = [("Ash", "Pond"), ("Birch", "Fence"), ("Cedar", "Road")]

// Saves three jobs, each with a customer and an answer, and leaves the third open.
fn open_three_jobs() -> BrowserTab {
  tab = open_tab("/")
  for i, (customer, thing) in gardens {
    if i > 0 { tab.click("New job") }
    answer(tab, "East", [thing])
    answer(tab, "Details", [])
    tab.type("Customer's name", customer)
  }

  // If filling in one job had wiped another, the tests would compare blanks with blanks.
  for i, (customer, thing) in gardens {
    text = stored_jobs(tab).get(i + 1) else panic("a job wasn't saved")
    for part in ["2027-03-01", customer, thing.lower_ascii()] { expect text.contains(part) }
  }

  tab
}

fn stored_book(tab: BrowserTab) -> Text {
  tab.stored(:unsent, "job-book") else panic("nothing was saved")
}

// The text that's stored under each number. It doesn't go through the page's own reader.
fn stored_jobs(tab: BrowserTab) -> Map<Int, Text> {
  book = json.parse(stored_book(tab))
  var jobs = Map<Int, Text>()
  for pair in book.at("jobs").items() { jobs[pair.item(0).int()] = pair.item(1).json() }

  jobs
}

// Stores the text in place of a job's.
fn overwrite(tab: BrowserTab, number: Int, text: Str) {
  job = stored_jobs(tab).get(number) else panic("there's no such job")
  tab.store(:unsent, "job-book", stored_book(tab).replace(job, text))
}

const stray_crane =
  `{"details":{"customer":"Cedar"},"survey":{"answers":[{"stop":"north","choice":"crane"}]}}`

fn listed_jobs(tab: BrowserTab) -> List<Text> {
  tab.click("Jobs")
  rows = tab.texts(css("tbody tr"))
  tab.click("Close")
  rows
}

fn open_job(tab: BrowserTab, number: Int) {
  tab.click("Jobs")
  tab.click("Open No. 000{number}")
}

test "a damaged job is listed and kept until it's deleted, and the others open as they were" {
  tab = open_three_jobs()
  overwrite(tab, 3, stray_crane)
  tab.reload()
  expect tab.count(css(".alert")) == 0
  expect entry(tab, "Customer") == "Birch"
  expect entry(tab, "East") == "Not surveyed fence (1 question open)"
  open_job(tab, 1)
  expect entry(tab, "Customer") == "Ash"
  expect entry(tab, "East") == "Must be lowered pond (2 questions open)"

  answer(tab, "Work", ["New job", "Over 15m"])
  tab.reload()
  rows: List<Text> = [
    "No. 0004 No name yet Mar 1, 2027 On hold wires not checked yet Open",
    "No. 0003 Can't be read",
    "No. 0002 Birch Mar 1, 2027 On hold wires not checked yet Open",
    "No. 0001 Ash Mar 1, 2027 On hold wires not checked yet Open",
  ]
  expect listed_jobs(tab) == rows

  for label in ["Jobs", "Delete No. 0003", "Cancel"] { tab.click(label) }
  expect stored_jobs(tab).get(3) == stray_crane
  for label in ["Delete No. 0003", "Delete", "Close"] { tab.click(label) }
  expect listed_jobs(tab) == [rows[0], rows[2], rows[3]]
  expect tab.stored_keys(:unsent) == ["job-book"] and not stored_book(tab).contains("Cedar")
}

// Each is in the place of a whole job.
const damage = [
  stray_crane,
  `{"survey":{"answers":[{"stop":"west","choice":"lawn"},{"stop":"west","choice":"pond"}]}}`,
  `{"survey":{"answers":[{"stop":"west","choice":"trampoline"}]}}`,
  `{"survey":{"answers":[{"stop":"up","choice":"lawn"}]}}`,
  `{"survey":{"answers":[{"stop":"west"}]}}`,
  `{"survey":{}}`,
  `{"surveyed_on":"2027-02-30","details":{"notes":"\"Zoë\"\n🌳"}}`,
  `{"details":{"price":640.5},"extra":[true,{"deep":null}]}`,
  `"torn out"`,
  `[]`,
  `null`,
]

test "no damage to a job, wherever it is in the book, changes or hides another" {
  set_time_limit(120s)
  number = each(1..=3)
  tab = open_three_jobs()
  whole = stored_book(tab)
  var jobs = stored_jobs(tab), rows = listed_jobs(tab)
  rows[3 - number] = "No. 000{number} Can't be read"
  for text in damage {
    tab.store(:unsent, "job-book", whole)
    overwrite(tab, number, text)
    expect listed_jobs(tab) == rows
    tab.reload()
    expect listed_jobs(tab) == rows and tab.count(css(".alert")) == 0

    // The next save writes them all back as they were.
    tab.click("New job")
    jobs[number] = text
    var saved = stored_jobs(tab)
    expect saved.swap_remove(4) is not none
    expect saved == jobs
  }
}

test "if no job can be read, there's a blank sheet under a new number" {
  tab = open_three_jobs()
  for number in 1..=3 { overwrite(tab, number, damage[number]) }
  tab.reload()
  expect tab.texts(css(".serial")) == ["No. 0004"] and tab.count(css(".alert, .item")) == 0

  answer(tab, "North", ["Open lawn"])
  tab.reload()
  expect tab.texts(css(".serial")) == ["No. 0004"] and entry(tab, "North") == "May drop open lawn"

  for label in ["Jobs", "Delete No. 0004", "Delete", "Close"] { tab.click(label) }
  expect listed_jobs(tab) == [
    "No. 0005 No name yet On hold wires not checked yet Open",
    "No. 0003 Can't be read",
    "No. 0002 Can't be read",
    "No. 0001 Can't be read",
  ]
  for number in 1..=3 { expect stored_jobs(tab).get(number) == damage[number] }
}

test "a tab that missed the damage to its job writes on neither that nor another, and says why" {
  tab = open_three_jobs()
  damaged = stored_book(tab).replace(`"road"`, `"crane"`)
  tab.store(:unsent, "job-book", damaged, is_heard: false)
  match each(0..3) {
    0 => tab.type("Notes for the crew", "W")  // The tab leaves the job at the first letter.
    1 => tab.click("Undo")
    else => answer(tab, "North", ["Open lawn"])
  }

  expect stored_book(tab) == damaged and tab.is_disabled("Undo")
  expect tab.is_visible("Job No. 0003 can't be read. This is No. 0002.")
}

test "an open tab doesn't call the old jobs a fresh book" {
  tab = open_three_jobs()
  tab.store(:unsent, "job-book", "torn")
  expect entry(tab, "Customer") == "Cedar" and not tab.has_text(css("body"), "fresh book")
}

const fresh_warning =
  "The jobs that were saved in this browser couldn't be read, so this is a fresh book."

const last_copy_warning = "The book saved in this browser couldn't be read, but this tab still has its jobs. Change any job to save them again."

test "the warning of a broken book says which jobs the tab has, until they're saved" {
  set_time_limit(120s)
  (is_reloaded, is_heard) = (each(false, true), each(false, true))
  tab = open_three_jobs()
  tab.store(:unsent, "job-book", "torn", is_heard: is_heard)
  if is_reloaded { tab.reload() }
  (warning, job_count) = if is_reloaded { (fresh_warning, 1) } else { (last_copy_warning, 3) }
  if is_reloaded or is_heard { expect tab.texts(css(".alert")) == [warning] }

  tab.set_storage_full(true)
  answer(tab, "North", ["Open lawn"])
  expect tab.texts(css(".alert")) == [warning] and listed_jobs(tab).size == job_count

  tab.set_storage_full(false)
  answer(tab, "West", ["Open lawn"])
  expect tab.count(css(".alert")) == 0 and stored_jobs(tab).size == job_count

  // A book that began fresh has old jobs of its own by now.
  tab.store(:unsent, "job-book", "torn again")
  expect tab.texts(css(".alert")) == [last_copy_warning]

  tab.store(:unsent, "job-book", none)
  tab.store(:unsent, "job-book", "torn")
  expect tab.texts(css(".alert")) == [fresh_warning] and tab.count(css(".zone.unsurveyed")) == 4
}

test "an answer, its Undo and a note leave the jobs on either side as they were" {
  tab = open_three_jobs()
  (jobs, rows) = (stored_jobs(tab), listed_jobs(tab))
  open_job(tab, 2)
  answer(tab, "Work", ["Lift the crown", "Undo"])
  answer(tab, "Details", [])
  tab.type("Notes for the crew", "Wasps")
  for _ in 0..2 {
    for number in [1, 3] { expect stored_jobs(tab).get(number) == jobs.get(number) }
    expect listed_jobs(tab) == rows and entry(tab, "Notes") == "Wasps"
    tab.reload()
  }
}
