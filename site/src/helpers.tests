// What several files of tests share.
import json
import test_tabs { BrowserTab, css, open_tab }
import ./book { Book, Job, from_text, to_text }
import ./example
import ./garden { Garden }
import ./kit { Item }
import ./questions { Choice, Stop }
import ./survey { Answer, Survey }

// Making surveys and jobs.

// Gives each stop's choices in order, and fails the test if one of them wasn't asked for.
pub fn surveyed(stops: [(Stop, List<Choice>)]) -> Survey {
  var survey = Survey()
  for (stop, choices) in stops {
    for choice in choices {
      survey.give(Answer { stop, choice })
      expect survey.has(stop, choice)
    }
  }

  survey
}

pub fn one_tree(stops: [(Stop, List<Choice>)]) -> Garden { Garden.of_one_tree("", surveyed(stops)) }

// The example, with its tree's answers on each of that many trees.
pub fn example_with_trees(count: Int) -> Job {
  var job = example.job()
  answers = copy job.garden.trees[1].survey.answers
  for number in 2..=count {
    expect job.garden.add() == number
    for given in answers { job.garden.give(number, given) }
  }

  job
}

// Opening the page.

// Opens the page on the job, as No. 0002.
pub fn open_on(job: Job) -> BrowserTab {
  var book = Book()
  _ = book.add(job)
  first = open_tab("/")
  store_text(first, to_text(book))
  first.close()
  open_tab("/")
}

const gardens = [("Ash", "Pond"), ("Birch", "Fence"), ("Cedar", "Road")]

// Saves three jobs, each with a customer and an answer, and leaves the third open.
pub fn open_three_jobs() -> BrowserTab {
  tab = open_tab("/")
  for i, (customer, thing) in gardens {
    if i > 0 { tab.click("New job") }
    answer(tab, "East", [thing])
    go_to(tab, "Details")
    tab.type("Customer's name", customer)
  }

  // If filling in one job had wiped another, the tests would compare blanks with blanks.
  for i, (customer, thing) in gardens {
    text = stored_jobs(tab).get(i + 1) else panic("a job wasn't saved")
    for part in ["2027-03-01", customer, thing.lower_ascii()] { expect text.contains(part) }
  }

  tab
}

// The example, and an apple as T2 that's coming down. The form is left at T2's Wires.
pub fn open_beech_and_apple() -> BrowserTab {
  tab = open_tab("/")
  click_each(tab, ["Example", "Add tree"])
  tab.type("Which tree", "Apple")
  answer(tab, "Work", ["Take the tree down", "Grind it out", "Under 6m"])
  answer(tab, "North", ["Greenhouse", "One person could hold them", "In this tree"])
  for side in ["East", "South", "West"] { answer(tab, side, ["Open lawn"]) }
  answer(tab, "Wires", ["None, I've looked all round"])
  tab
}

// The surveyor's steps.

pub fn click_each(tab: BrowserTab, targets: [Str]) {
  for target in targets { tab.click(target) }
}

pub fn go_to(tab: BrowserTab, stop: Str) { tab.click(css("[role=tab] .name", text: stop)) }

pub fn switch_to(tab: BrowserTab, tag: Str) { tab.click(css("[role=tab] .tag", text: tag)) }

// Goes to a stop, and ticks or unticks each of the choices there.
pub fn answer(tab: BrowserTab, stop: Str, choices: [Str]) {
  go_to(tab, stop)
  click_each(tab, choices)
}

// Answers every question in the plainest way: a reduction over open lawn, with no wires.
pub fn answer_everything(tab: BrowserTab) {
  answer(tab, "Work", ["Reduce the crown", "6 to 15m"])
  for side in ["North", "East", "South", "West"] { answer(tab, side, ["Open lawn"]) }
  answer(tab, "Wires", ["None, I've looked all round"])
  answer(tab, "Access", ["A drive or wide gate", "Take it all away"])
}

pub fn write_notes(tab: BrowserTab, text: Str) {
  go_to(tab, "Details")
  tab.type("Notes for the crew", text)
}

pub fn remove_tree(tab: BrowserTab, tag: Str) {
  switch_to(tab, tag)
  click_each(tab, ["Remove tree", "Remove"])
}

pub fn open_from_jobs(tab: BrowserTab, job_number: Int) {
  click_each(tab, ["Jobs", "Open No. {job_number.zero_pad(4)}"])
}

pub fn delete_from_jobs(tab: BrowserTab, job_number: Int) {
  click_each(tab, ["Jobs", "Delete No. {job_number.zero_pad(4)}", "Delete", "Close"])
}

// Reading the page.

// The tree and the stop that are selected, such as "T2 North".
pub fn place(tab: BrowserTab) -> Text {
  tab.texts(css("[aria-selected=true] :is(.tag, .name)")).join(" ")
}

// The fields are found on the page, so one that's added later is tried too.
pub fn fields(tab: BrowserTab) -> List<Text> { tab.texts(css("#walk label:not(.choice)")) }

pub fn note_of_change(tab: BrowserTab) -> List<Text> { tab.texts(css(".news p")) }

pub fn serial(tab: BrowserTab) -> Text { tab.texts(css(".serial")).join("|") }

pub fn stamp(tab: BrowserTab) -> Text { tab.texts(css(".stamp")).join("|") }

// These are the notices on the sheet, and not those that float over the page.
pub fn notices(tab: BrowserTab) -> List<Text> { tab.texts(css(".notice")) }

pub const hold_notice =
  "On hold for further checks. Nobody climbs or cuts until the wires have been checked."

// What the sheet says beside a printed label.
pub fn entry(tab: BrowserTab, label: Str) -> Text {
  tab.texts(css("[data-entry={label}] dd")).join("|")
}

pub fn block_headings(tab: BrowserTab) -> List<Text> { tab.texts(css(".block h4")) }

pub fn items(tab: BrowserTab) -> List<Text> { tab.texts(css(".item")) }

pub fn reason(tab: BrowserTab, item: Item) -> Text {
  tab.texts(css("[data-item={item.name}] .reason")).join("|")
}

// Opens Jobs, reads each row or just that part of it, and closes it again.
pub fn listed_jobs(tab: BrowserTab, part: Str = "tr") -> List<Text> {
  tab.click("Jobs")
  rows = tab.texts(css("tbody {part}"))
  tab.click("Close")
  rows
}

// The book in storage.

pub fn stored_text(tab: BrowserTab) -> Text {
  tab.stored(:unsent, "job-book") else panic("nothing was saved")
}

// Stores the book's text as another tab would. A frozen tab doesn't hear of that.
pub fn store_text(tab: BrowserTab, text: Str?, is_heard: Bool = true) {
  tab.store(:unsent, "job-book", text, is_heard: is_heard)
}

pub fn stored_book(tab: BrowserTab) -> Book {
  from_text(stored_text(tab)) else panic("the book is broken")
}

// The text that's stored under each number. It doesn't go through the page's own reader.
pub fn stored_jobs(tab: BrowserTab) -> Map<Int, Text> {
  book = json.parse(stored_text(tab))
  var jobs = Map<Int, Text>()
  for pair in book.at("jobs").items() { jobs[pair.item(0).int()] = pair.item(1).json() }

  jobs
}

// Changes No. 0002 as another tab would, while this one is frozen. Returns what was stored.
pub fn change_unheard(tab: BrowserTab, make_change: pure fn(edit Garden)) -> Text {
  var book = stored_book(tab)
  _ = book.change(2, job => make_change(edit job.garden))
  text = to_text(book)
  store_text(tab, text, is_heard: false)
  text
}

// Stores the text in place of a job's.
pub fn overwrite(tab: BrowserTab, number: Int, text: Str) {
  job = stored_jobs(tab).get(number) else panic("there's no such job")
  store_text(tab, stored_text(tab).replace(job, text))
}

// A damaged job: it has an answer to a question that isn't asked.
pub const stray_crane =
  `{"details":{"customer":"Cedar"},"survey":{"answers":[{"stop":"north","choice":"crane"}]}}`
