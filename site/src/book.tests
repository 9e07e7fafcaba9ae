import test_tabs { BrowserTab, css, open_tab }
import ./helpers { answer, entry }

with test_tabs

const gardens = [("Ash", "Pond"), ("Birch", "Fence"), ("Cedar", "Road")]

// Saves three jobs, each with a customer and an answer, and leaves the third open.
fn open_three_jobs() -> BrowserTab {
  tab = open_tab("/")
  for i, (customer, thing) in gardens {
    if i > 0 { tab.click("New job") }
    answer(tab, "East", [thing])
    answer(tab, "Details", [])
    tab.type("Customer's name", customer)
  }

  tab
}

fn stored_book(tab: BrowserTab) -> Text {
  tab.stored(:unsent, "job-book") else panic("nothing was saved")
}

// The text that's stored under each number. It doesn't go through the page's own reader.
fn stored_jobs(tab: BrowserTab) -> Map<Int, Text> {
  book = json.parse(stored_book(tab))
  var jobs = Map<Int, Text>()
  for pair in book.at("jobs").items() { jobs[pair.item(0).int()] = pair.item(1).json() }

  jobs
}

// Stores the text in place of a job's.
fn overwrite(tab: BrowserTab, number: Int, text: Str) {
  job = stored_jobs(tab).get(number) else panic("there's no such job")
  tab.store(:unsent, "job-book", stored_book(tab).replace(job, text))
}

const stray_crane =
  `{"details":{"customer":"Cedar"},"survey":{"answers":[{"stop":"north","choice":"crane"}]}}`

fn listed_jobs(tab: BrowserTab) -> List<Text> {
  tab.click("Jobs")
  rows = tab.texts(css("tbody tr"))
  tab.click("Close")
  rows
}

fn open_job(tab: BrowserTab, number: Int) {
  tab.click("Jobs")
  tab.click("Open No. 000{number}")
}

test "a damaged job is listed and kept until it's deleted, and the others open as they were" {
  tab = open_three_jobs()
  overwrite(tab, 3, stray_crane)
  tab.reload()
  expect tab.count(css(".alert")) == 0
  expect entry(tab, "Customer") == "Birch"
  expect entry(tab, "East") == "Not surveyed fence (1 question open)"
  open_job(tab, 1)
  expect entry(tab, "Customer") == "Ash"
  expect entry(tab, "East") == "Must be lowered pond (2 questions open)"

  answer(tab, "Work", ["New job", "Over 15m"])
  tab.reload()
  rows: List<Text> = [
    "No. 0004 No name yet Mar 1, 2027 On hold wires not checked yet Open",
    "No. 0003 Can't be read",
    "No. 0002 Birch Mar 1, 2027 On hold wires not checked yet Open",
    "No. 0001 Ash Mar 1, 2027 On hold wires not checked yet Open",
  ]
  expect listed_jobs(tab) == rows

  for label in ["Jobs", "Delete No. 0003", "Cancel"] { tab.click(label) }
  expect stored_jobs(tab).get(3) == stray_crane
  for label in ["Delete No. 0003", "Delete", "Close"] { tab.click(label) }
  expect listed_jobs(tab) == [rows[0], rows[2], rows[3]]
  expect tab.stored_keys(:unsent) == ["job-book"] and not stored_book(tab).contains("Cedar")
}
