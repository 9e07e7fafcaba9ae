import test_tabs { BrowserTab, css, open_tab }
import ./helpers {
  answer, block_headings, click_each, delete_from_jobs, entry, example_with_trees, go_to,
  hold_notice, items, notices, open_beech_and_apple, open_from_jobs, open_on, place, reason,
  remove_tree, stamp, store_text, stored_text, switch_to, write_notes,
}
import ./verdicts { Stamp }

with test_tabs

// The whole sheet.

// This is A4 inside its margins, in pixels.
const paper_width = 718
const paper_height = 1046

test "the example prints as the sheet alone, on one side of A4" {
  set_time_limit(120s)
  tab = open_tab("/")
  tab.resize(paper_width, paper_height)
  tab.click("Lift the crown")
  tab.click("Example")
  expect tab.is_visible(css("#walk")) and tab.is_visible("Print") and tab.is_visible(css(".toast"))

  tab.set_printing(true)
  expect not (tab.is_visible(css("#walk"))
    or tab.is_visible("Print")
    or tab.is_visible(css(".toast")))
  expect tab.is_visible(css(".stamp")) and tab.bounding_box(css("main")).height < F64(paper_height)
}

// Changes the example so that it gets the stamp, and returns the notices that it should then have.
fn earn(tab: BrowserTab, wanted: Stamp) -> List<Text> {
  match wanted {
    :wires => answer(tab, "Wires", ["Yes, there are wires", "Power", "To the east"])
    :doubt => answer(tab, "Wires", ["I can't be sure"])
    :unchecked => {
      go_to(tab, "Wires")
      tab.click(css(".clear"))
    }
    :stuck => answer(tab, "North", ["Nothing I'd trust", "A platform, in small pieces"])
    :unfinished => answer(tab, "West", ["Open lawn"])
    :ready => {}
  }

  match wanted {
    :wires | :doubt | :unchecked => [hold_notice]
    :stuck => ["The tracked platform is too wide for the way in."]
    :unfinished | :ready => []
  }
}

test "every word of the sheet is printed, whatever its stamp" {
  set_time_limit(120s)
  wanted = each(Stamp.all)
  tab = open_tab("/")
  tab.click("Example")
  its_notices = earn(tab, wanted)
  on_screen = tab.texts(css("#sheet"))

  tab.resize(paper_width, paper_height)
  tab.set_printing(true)
  expect tab.texts(css("#sheet")) == on_screen
  expect stamp(tab) == "{wanted.title} {wanted.detail}"
  expect notices(tab) == its_notices
  expect tab.texts(css("[data-item=plywood]"))
    == ["Plywood and blankets to cover the glass: greenhouse (north)"]
  expect tab.bounding_boxes(css(".plan .quarter")).size == 4
  expect tab.is_visible(css(".plan .wires")) == (wanted == :wires)
}

test "the sheet is printed even while the page is asking whether to delete a job" {
  set_time_limit(120s)
  tab = open_tab("/")
  click_each(tab, ["Example", "Jobs", "Delete No. 0001"])
  expect tab.is_visible("Delete job No. 0001?")
  tab.set_printing(true)
  expect tab.is_visible(css("#sheet")) and not tab.is_visible("Delete job No. 0001?")
}

test "the paper has the sheet and nothing else, whatever is open or has gone wrong" {
  set_time_limit(120s)
  dialogs = each(0..=2)
  tab = open_tab("/")
  tab.set_storage_full(each(false, true))
  click_each(tab, ["Over 15m", "Example"])
  click_each(tab, ["Jobs", "Delete No. 0001"][..dialogs])
  on_sheet = tab.texts(css("#sheet"))
  tab.set_printing(true)
  expect tab.texts(css("body")) == on_sheet
}

// A climber's copy.

// Presses the button, and leaves the tab showing what goes on paper.
fn print_by(tab: BrowserTab, button: Str) {
  tab.set_printing(false)
  tab.click(button)
  tab.set_printing(true)
}

fn copy_name(tab: BrowserTab) -> Text { tab.texts(css(".sheet h2 small")).join("|") }

fn expect_whole_sheet(tab: BrowserTab) {
  expect copy_name(tab) == "Crew copy" and items(tab).size == 21
  expect block_headings(tab) == ["T1 Copper beech on the corner", "T2 Apple"]
  expect tab.texts(css(".running-foot")) == ["No. 0002 · Ready to load: survey complete"]
}

test "a tree's page has the job's details, that tree, and just its kit" {
  set_time_limit(120s)
  tab = open_beech_and_apple()
  print_by(tab, "Print T2")
  expect copy_name(tab) == "Climber's copy, T2" and stamp(tab) == "Ready to load survey complete"
  expect entry(tab, "Customer") == "Mrs Achebe (example)"
  expect entry(tab, "Access") == "in by a side gate; logs left, the rest chipped"
  expect entry(tab, "Notes") == "Find the tortoise before starting."
  expect block_headings(tab) == ["T2 Apple"]
  expect tab.texts(css(".caption")) == ["LOWER", "DROP", "DROP", "DROP"]
  expect items(tab) == [
    "Saws, fuel and first-aid box", "Long-bar saw and wedges", "Pole saw and tripod ladder",
    "Lowering rope and slings", "Tag line", "Light pulley", "Anchor strop", "Plywood and blankets",
    "Chipper", "Splitting maul", "Stump grinder", "Narrow barrow", "Check for buried services",
  ]
  expect reason(tab, :lowering_rope) == "so nothing falls free: T2 greenhouse (north)"
  expect reason(tab, :chipper) == "for the brushwood: logs left, the rest chipped"
  expect tab.texts(css(".running-foot")) == ["No. 0002 · T2 · Ready to load: survey complete"]

  paper = tab.texts(css("body"))
  expect paper == tab.texts(css(".sheet")) and not tab.is_visible(css("button"))
  expect not ["T1", "beech", "Crew copy"].any(words => paper[0].contains(words))
}

fn all_stored(tab: BrowserTab) -> List<(Text, Text?)> {
  tab.stored_keys(:unsent).map(key => (key, tab.stored(:unsent, key)))
    + tab.stored_keys(:session).map(key => (key, tab.stored(:session, key)))
}

test "T1 keeps its number, and printing leaves the job, the form and Undo as they were" {
  set_time_limit(120s)
  tab = open_beech_and_apple()
  (screen, stored) = (tab.texts(css("body")), all_stored(tab))
  print_by(tab, "Print T1")
  expect block_headings(tab) == ["T1 Copper beech on the corner"]
  expect items(tab).size == 17 and not items(tab).has("Stump grinder")
  expect reason(tab, :plywood) == "to cover the glass: T1 greenhouse (north)"

  tab.set_printing(false)
  expect place(tab) == "T2 Wires"
  expect tab.texts(css("body")) == screen and all_stored(tab) == stored
  expect_whole_sheet(tab)

  print_by(tab, "Print")
  expect_whole_sheet(tab)
  expect not tab.is_visible(css("button"))

  tab.set_printing(false)
  tab.click("Undo")
  expect place(tab) == "T2 Wires" and not tab.is_checked("None, I've looked all round")
}

// A browser ends a print in the same way whether or not it was cancelled.
test "the browser's own command gives the whole sheet straight after a tree's page" {
  set_time_limit(120s)
  tab = open_beech_and_apple()
  print_by(tab, "Print T1")
  expect copy_name(tab) == "Climber's copy, T1"
  for is_printing in [false, true] { tab.set_printing(is_printing) }
  expect_whole_sheet(tab)
}

test "if the browser never starts on a tree's page, the next press puts it away" {
  set_time_limit(120s)
  tab = open_beech_and_apple()
  tab.click("Print T1")
  expect_whole_sheet(tab)
  match each(0..3) {
    0 => tab.click("Print")
    1 => tab.click(css("h1"))
    else => tab.press("control+p")
  }

  tab.set_printing(true)
  expect_whole_sheet(tab)
}

test "kit that won't fit is only on the page of the tree that needs it" {
  set_time_limit(120s)
  tab = open_beech_and_apple()
  answer(tab, "Access", ["Through the house"])
  print_by(tab, "Print T2")
  expect stamp(tab) == "Check access kit won't fit"
  expect notices(tab) == ["The stump grinder is too wide for the way in (T2)."]
  expect items(tab).size == 13 and items(tab).has("Floor runners and bulk bags")
  expect not items(tab).has("Narrow barrow")

  print_by(tab, "Print T1")
  expect stamp(tab) == "Ready to load survey complete" and not tab.is_visible(css(".notice"))

  tab.set_printing(false)
  switch_to(tab, "T1")
  answer(tab, "North", ["Nothing I'd trust", "A platform, in small pieces"])
  print_by(tab, "Print T1")
  expect notices(tab) == ["The tracked platform is too wide for the way in (T1)."]
}

test "the hold's notice comes before those of kit, and a tree's page has only its own of those" {
  set_time_limit(120s)
  platform = "The tracked platform is too wide for the way in (T1)."
  grinder = "The stump grinder is too wide for the way in (T2)."
  tab = open_beech_and_apple()
  switch_to(tab, "T1")
  answer(tab, "North", ["Nothing I'd trust", "A platform, in small pieces"])
  answer(tab, "Access", ["Through the house"])
  expect stamp(tab) == "Check access kit won't fit" and notices(tab) == [platform, grinder]

  hold = "{hold_notice} Held by T1."
  answer(tab, "Wires", ["I can't be sure"])
  expect stamp(tab) == "On hold doubt about wires" and notices(tab) == [hold, platform, grinder]
  print_by(tab, "Print T2")
  expect stamp(tab) == "On hold doubt about wires" and notices(tab) == [hold, grinder]
}

test "wires at one tree hold every tree's page, but only its own lists the calls to make" {
  set_time_limit(120s)
  tab = open_beech_and_apple()
  answer(tab, "Wires", ["Yes, there are wires", "Power", "To the west"])
  print_by(tab, "Print T2")
  expect stamp(tab) == "On hold overhead wires"
  expect notices(tab) == ["{hold_notice} Held by T2."]
  expect entry(tab, "West") == "Wires: do not cut open lawn" and items(tab).size == 15
  expect reason(tab, :call_network) == "about making the line safe: T2 power line"

  print_by(tab, "Print T1")
  expect stamp(tab) == "On hold overhead wires"
  expect notices(tab) == ["{hold_notice} Held by T2."]
  expect tab.texts(css(".running-foot")) == ["No. 0002 · T1 · On hold: overhead wires"]
  expect entry(tab, "West") == "May drop open lawn" and items(tab).size == 17
}

test "a tree's page drops kit that only another needs, and an only tree has no button" {
  set_time_limit(120s)
  tab = open_beech_and_apple()
  answer(tab, "North", ["Open lawn"])
  print_by(tab, "Print T2")
  expect items(tab).size == 8 and not items(tab).has("Lowering rope and slings")

  tab.set_printing(false)
  expect items(tab).size == 21 and tab.texts(css(".block button")) == ["Print T1", "Print T2"]
  remove_tree(tab, "T1")
  expect block_headings(tab) == ["T2 Apple"] and tab.count(css(".sheet button")) == 0
  tab.click("Example")
  expect items(tab).size == 17 and tab.count(css(".sheet button")) == 0
}

test "wires that are ticked in another tab hold what's printed while a tree's page was waiting" {
  set_time_limit(120s)
  first = open_beech_and_apple()
  first.click("Print T1")
  answer(open_tab("/"), "Wires", ["Yes, there are wires"])
  first.set_printing(true)
  expect stamp(first) == "On hold overhead wires" and copy_name(first) == "Crew copy"
  expect block_headings(first) == ["T1 Copper beech on the corner", "T2 Apple"]
  expect notices(first) == ["{hold_notice} Held by T1."]
}

type ChangeWhileWaiting =
  | answer
  | answer_and_undo
  | name
  | note
  | add_tree
  | remove_tree
  | delete_job
  | damage_job
  | work_on_another_job
  | start_another_job

// The tab is on No. 0002.
fn make(tab: BrowserTab, change: ChangeWhileWaiting) {
  match change {
    :answer => answer(tab, "Wires", ["I can't be sure"])
    :answer_and_undo => {
      answer(tab, "Wires", ["I can't be sure"])
      tab.click("Undo")
    }
    :name => tab.type("Which tree", "Oak")
    :note => write_notes(tab, "Wasps")
    :add_tree => tab.click("Add tree")
    :remove_tree => remove_tree(tab, "T2")
    :delete_job => delete_from_jobs(tab, 2)
    :damage_job => {
      book = stored_text(tab)
      store_text(tab, book.replace(`"lawn"`, `"crane"`))
    }
    :work_on_another_job => {
      open_from_jobs(tab, 1)
      tab.click("Over 15m")
    }
    :start_another_job => tab.click("New job")
  }
}

// The paper doesn't have the buttons.
fn sheet_text(tab: BrowserTab) -> Text {
  var text = tab.texts(css(".sheet")).join("|")
  for button in tab.texts(css(".sheet button")) { text = text.replace(" {button}", "") }

  text
}

test "whatever happens while a tree's page waits, the paper is never behind the screen" {
  set_time_limit(120s)
  change = each(ChangeWhileWaiting.all)
  first = open_on(example_with_trees(2))
  print_by(first, "Print T2")
  trees_page = sheet_text(first)
  first.set_printing(false)
  first.click("Print T2")
  make(open_tab("/"), change)

  on_screen = sheet_text(first)
  first.set_printing(true)
  is_job_as_it_was = change is :work_on_another_job | :start_another_job
  expect first.texts(css("body")) == [if is_job_as_it_was { trees_page } else { on_screen }]
  expect copy_name(first) == if is_job_as_it_was { "Climber's copy, T2" } else { "Crew copy" }
}

test "each of twelve trees can be printed from a phone" {
  set_time_limit(120s)
  var job = example_with_trees(12)
  job.garden.rename(12, "Llanfairpwllgwyngyll".repeat(5))
  tab = open_on(job)
  tab.resize(375, 667)
  for number in 1..=12 {
    tab.click("Print T{number}")
    button = tab.bounding_box("Print T{number}")
    expect 0.0 <= button.x and button.x + button.width <= 375.0
    expect not tab.overflows_horizontally(css("html"))

    tab.set_printing(true)
    expect tab.texts(css(".block h4 b")) == ["T{number}"] and items(tab).size == 17
    tab.set_printing(false)
  }
}
