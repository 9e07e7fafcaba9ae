import test_tabs { BrowserTab, css, open_tab, role, wait }
import ../helpers {
  answer, answer_everything, click_each, delete_from_jobs, listed_jobs, remove_tree, stamp,
  write_notes,
}

with test_tabs

test "a full browser still holds the job, and doesn't say that it was saved" {
  tab = open_tab("/")
  tab.click("Example")
  expect tab.count(css(".toast")) == 0  // The blank first sheet isn't worth a mention.
  tab.set_storage_full(true)
  answer(tab, "Wires", ["Yes, there are wires"])
  expect stamp(tab) == "On hold overhead wires"
  tab.click("New job")
  expect not tab.is_visible("Job No. 0002 is saved under Jobs.")
}

test "wires that couldn't be saved aren't lost without a word, once a notice has been dismissed" {
  tab = open_tab("/")
  answer_everything(tab)
  tab.set_storage_full(true)
  answer(tab, "Work", ["Over 15m"])
  tab.click("Dismiss")
  answer(tab, "Wires", ["Yes, there are wires"])
  expect tab.is_visible(role(:alert))

  tab.reload()
  expect tab.browser_messages() == ["Leave site?"]
}

type ChangeToSave = give | withdraw | undo | write | start | delete | add_tree | remove_tree

// Changes the example, or the book that it's in.
fn make(tab: BrowserTab, change: ChangeToSave) {
  match change {
    :give => answer(tab, "Wires", ["I can't be sure"])
    :withdraw => answer(tab, "West", ["Open lawn"])
    :undo => tab.click("Undo")
    :write => write_notes(tab, "Wasps")
    :add_tree => tab.click("Add tree")
    :remove_tree => {
      tab.click("Add tree")
      remove_tree(tab, "T1")
    }
    :start => tab.click("New job")
    :delete => delete_from_jobs(tab, 1)
  }
}

// The open sheet, and the book's list of jobs.
fn shown_work(tab: BrowserTab) -> List<Text> { tab.texts(css("#sheet")) + listed_jobs(tab) }

test "any change is saved once there's room, and until then the page warns of losing it" {
  set_time_limit(120s)
  change = each(ChangeToSave.all)
  (is_full_at_first, is_full_later) = each((false, false), (true, false), (true, true))
  tab = open_tab("/")
  answer(tab, "Work", ["Under 6m"])
  click_each(tab, ["Example", "Lift the crown"])
  before = shown_work(tab)
  tab.set_storage_full(is_full_at_first)
  make(tab, change)
  if is_full_at_first { tab.click(css("#notices button")) }
  tab.set_storage_full(is_full_later)
  wait(10s)

  after = shown_work(tab)
  is_warning = tab.is_visible(role(:alert))
  tab.reload()
  is_lost = shown_work(tab) != after
  expect after != before and is_lost == is_full_later
  expect is_warning == is_lost and tab.browser_messages().has("Leave site?") == is_lost
}

test "a tab that tries its save again doesn't erase what another tab saved meanwhile" {
  (first, second) = (open_tab("/"), open_tab("/"))
  first.set_storage_full(true)
  answer(first, "Wires", ["None, I've looked all round"])
  first.set_storage_full(false)
  answer(second, "Wires", ["Yes, there are wires"])
  wait(10s)
  expect first.is_visible(css(".unsaved")) and not second.is_visible(css(".unsaved"))

  first.reload()
  expect stamp(first) == "On hold overhead wires"
}
