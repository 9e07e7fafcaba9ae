import messages
import test_tabs { BrowserTab, css, open_tab, role, wait }
import time
import ./helpers {
  answer, answer_everything, click_each, delete_from_jobs, entry, go_to, listed_jobs,
  open_three_jobs, place, remove_tree, stamp, store_text, stored_jobs, stored_text, write_notes,
}

with test_tabs

test "the details go through to the sheet, and everything is still there after a reload" {
  tab = open_tab("/")
  tab.type("Which tree", "Beech")
  go_to(tab, "Details")
  tab.type("Customer's name", "Mrs Achebe")
  tab.type("Site address", "4 Mill Lane")
  tab.type("Price quoted", "£640")
  tab.type("Notes for the crew", "Mind the tortoise")
  answer(tab, "South", ["Greenhouse", "In this tree"])

  tab.reload()
  expect tab.is_visible("The south side") and tab.is_checked("In this tree")
  expect ["Customer", "Site", "Tree", "Price", "Notes"].map(label => entry(tab, label))
    == ["Mrs Achebe", "4 Mill Lane", "Beech", "£640", "Mind the tortoise"]
}

test "a job keeps the date of its first answer" with Intl = messages.English {} {
  tab = open_tab("/")
  expect entry(tab, "Surveyed") == ""
  today = locale.date(time.date(Clock.now()))
  tab.click("Lift the crown")
  wait(48h)
  tab.click("Over 15m")
  expect entry(tab, "Surveyed") == today
}

test "adding or removing a tree doesn't date a job, and Undo doesn't take its date away" {
  tab = open_tab("/")
  tab.type("Which tree", "Oak")
  tab.click("Add tree")
  remove_tree(tab, "T2")
  expect entry(tab, "Surveyed") == ""

  click_each(tab, ["Lift the crown", "Undo"])
  for _ in 0..2 {
    expect entry(tab, "Work") == "(2 questions open)" and entry(tab, "Surveyed") == "Mar 1, 2027"
    tab.reload()
  }
}

test "undoing the adding of a tree goes back to where Add tree was pressed" {
  tab = open_tab("/")
  tab.click("Example")
  for stop in ["South", "Access"] {
    go_to(tab, stop)
    tab.click("Add tree")
    expect place(tab) == "T2 Work"
    tab.click("Undo")
    expect place(tab) == "T1 {stop}" and tab.count(css(".toast")) == 0
    expect stamp(tab) == "Ready to load survey complete"
  }
}

test "two tabs on one job keep each other's answers, and their own places" {
  (first, second) = (open_tab("/"), open_tab("/"))
  answer(first, "North", ["Greenhouse"])
  answer(second, "East", ["Pond"])
  first.click("In this tree")
  for tab in [first, second] {
    expect entry(tab, "North")
      == "Must be lowered greenhouse; anchor in this tree (1 question open)"
    expect entry(tab, "East") == "Must be lowered pond (2 questions open)"
  }

  // An Undo in the second tab would take the first one's anchor with it.
  expect first.is_enabled("Undo") and second.is_disabled("Undo")
}

test "a book that is itself broken is refused, and not shown as ready" {
  tab = open_tab("/")
  answer_everything(tab)
  text = stored_text(tab)
  damaged = each(
    text.first_bytes(text.size - 1),
    text.replace(`"jobs":[`, `"jobs":[[1,{}],`),
    text.replace(`"last_number":1`, `"last_number":0`),
    `{"jobs":[],"last_number":1}`,
  )

  store_text(tab, damaged)
  tab.reload()
  expect tab.has_text(css(".alert"), "couldn't be read")
  expect stamp(tab) == "On hold wires not checked yet"
}

test "an open tab doesn't call the old jobs a fresh book" {
  tab = open_three_jobs()
  store_text(tab, "torn")
  expect entry(tab, "Customer") == "Cedar" and not tab.has_text(css("body"), "fresh book")
}

const fresh_warning =
  "The jobs that were saved in this browser couldn't be read, so this is a fresh book."

const last_copy_warning = "The book saved in this browser couldn't be read, but this tab still has its jobs. Change any job to save them again."

test "the warning of a broken book says which jobs the tab has, until they're saved" {
  set_time_limit(120s)
  (is_reloaded, is_heard) = (each(false, true), each(false, true))
  tab = open_three_jobs()
  store_text(tab, "torn", is_heard: is_heard)
  if is_reloaded { tab.reload() }
  (warning, job_count) = if is_reloaded { (fresh_warning, 1) } else { (last_copy_warning, 3) }
  if is_reloaded or is_heard { expect tab.texts(css(".alert")) == [warning] }

  tab.set_storage_full(true)
  answer(tab, "North", ["Open lawn"])
  expect tab.texts(css(".alert")) == [warning] and listed_jobs(tab).size == job_count

  tab.set_storage_full(false)
  answer(tab, "West", ["Open lawn"])
  expect tab.count(css(".alert")) == 0 and stored_jobs(tab).size == job_count

  // A book that began fresh has old jobs of its own by now.
  store_text(tab, "torn again")
  expect tab.texts(css(".alert")) == [last_copy_warning]

  store_text(tab, none)
  store_text(tab, "torn")
  expect tab.texts(css(".alert")) == [fresh_warning] and tab.count(css(".zone.unsurveyed")) == 4
}

// A phone freezes a tab that's in the background, and it misses what other tabs save meanwhile.
test "a tab that missed the news of wires can't lift the hold, by Undo or by another answer" {
  tab = open_tab("/")
  answer_everything(tab)
  text = stored_text(tab)
  store_text(tab, text.replace("no_wires", "wires"), is_heard: false)
  expect stamp(tab) == "Ready to load survey complete"

  tab.click(each("Undo", "A side gate"))
  expect stamp(tab) == "On hold overhead wires" and tab.is_disabled("Undo")
  tab.reload()
  expect stamp(tab) == "On hold overhead wires"
}

test "Undo works while the browser is too full to save" {
  tab = open_tab("/")
  answer(tab, "North", ["Open lawn"])
  tab.set_storage_full(true)
  answer(tab, "North", ["Pond", "In this tree", "Too heavy to hold"])
  click_each(tab, ["Undo", "Undo"])
  expect entry(tab, "North") == "Must be lowered pond (2 questions open)"
}

test "wires that couldn't be saved aren't lost without a word, once a notice has been dismissed" {
  tab = open_tab("/")
  answer_everything(tab)
  tab.set_storage_full(true)
  answer(tab, "Work", ["Over 15m"])
  tab.click("Dismiss")
  answer(tab, "Wires", ["Yes, there are wires"])
  expect tab.is_visible(role(:alert))

  tab.reload()
  expect tab.browser_messages() == ["Leave site?"]
}

type ChangeToSave = give | withdraw | undo | write | start | delete | add_tree | remove_tree

// Changes the example, or the book that it's in.
fn make(tab: BrowserTab, change: ChangeToSave) {
  match change {
    :give => answer(tab, "Wires", ["I can't be sure"])
    :withdraw => answer(tab, "West", ["Open lawn"])
    :undo => tab.click("Undo")
    :write => write_notes(tab, "Wasps")
    :add_tree => tab.click("Add tree")
    :remove_tree => {
      tab.click("Add tree")
      remove_tree(tab, "T1")
    }
    :start => tab.click("New job")
    :delete => delete_from_jobs(tab, 1)
  }
}

// The open sheet, and the book's list of jobs.
fn shown_work(tab: BrowserTab) -> List<Text> { tab.texts(css("#sheet")) + listed_jobs(tab) }

test "any change is saved once there's room, and until then the page warns of losing it" {
  set_time_limit(120s)
  change = each(ChangeToSave.all)
  (is_full_at_first, is_full_later) = each((false, false), (true, false), (true, true))
  tab = open_tab("/")
  answer(tab, "Work", ["Under 6m"])
  click_each(tab, ["Example", "Lift the crown"])
  before = shown_work(tab)
  tab.set_storage_full(is_full_at_first)
  make(tab, change)
  if is_full_at_first { tab.click(css("#notices button")) }
  tab.set_storage_full(is_full_later)
  wait(10s)

  after = shown_work(tab)
  is_warning = tab.is_visible(role(:alert))
  tab.reload()
  is_lost = shown_work(tab) != after
  expect after != before and is_lost == is_full_later
  expect is_warning == is_lost and tab.browser_messages().has("Leave site?") == is_lost
}

test "a tab that tries its save again doesn't erase what another tab saved meanwhile" {
  (first, second) = (open_tab("/"), open_tab("/"))
  first.set_storage_full(true)
  answer(first, "Wires", ["None, I've looked all round"])
  first.set_storage_full(false)
  answer(second, "Wires", ["Yes, there are wires"])
  wait(10s)
  expect first.is_visible(css(".unsaved")) and not second.is_visible(css(".unsaved"))

  first.reload()
  expect stamp(first) == "On hold overhead wires"
}
