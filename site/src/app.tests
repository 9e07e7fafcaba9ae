import test_tabs { BrowserTab, css, open_tab }
import ./helpers { answer, click_each, go_to, hold_notice, listed_jobs, notices, stamp }
import ./questions { Question, Stop }
import ./verdicts { Stamp }

with test_tabs

// This is A4 inside its margins, in pixels.
const paper_width = 718
const paper_height = 1046

test "every stop and the sheet fit a small phone" {
  set_time_limit(120s)
  tab = open_tab("/")
  tab.resize(340, 700)
  tab.click("Example")
  go_to(tab, "Details")
  tab.type("Site address", "Llanfairpwllgwyngyll".repeat(5))
  for stop in Stop.all {
    go_to(tab, stop.label)
    expect not tab.overflows_horizontally(css("html"))
    expect not tab.overflows_horizontally(css("#walk footer"))
  }

  // Nothing is left off the sheet to make it fit.
  on_phone = tab.texts(css("#sheet"))
  tab.resize(1280, 800)
  expect tab.texts(css("#sheet")) == on_phone
}

test "the example prints as the sheet alone, on one side of A4" {
  set_time_limit(120s)
  tab = open_tab("/")
  tab.resize(paper_width, paper_height)
  tab.click("Lift the crown")
  tab.click("Example")
  expect tab.is_visible(css("#walk")) and tab.is_visible("Print") and tab.is_visible(css(".toast"))

  tab.set_printing(true)
  expect not (tab.is_visible(css("#walk"))
    or tab.is_visible("Print")
    or tab.is_visible(css(".toast")))
  expect tab.is_visible(css(".stamp")) and tab.bounding_box(css("main")).height < F64(paper_height)
}

// Changes the example so that it gets the stamp, and returns the notices that it should then have.
fn earn(tab: BrowserTab, wanted: Stamp) -> List<Text> {
  match wanted {
    :wires => answer(tab, "Wires", ["Yes, there are wires", "Power", "To the east"])
    :doubt => answer(tab, "Wires", ["I can't be sure"])
    :unchecked => {
      go_to(tab, "Wires")
      tab.click(css(".clear"))
    }
    :stuck => answer(tab, "North", ["Nothing I'd trust", "A platform, in small pieces"])
    :unfinished => answer(tab, "West", ["Open lawn"])
    :ready => {}
  }

  match wanted {
    :wires | :doubt | :unchecked => [hold_notice]
    :stuck => ["The tracked platform is too wide for the way in."]
    :unfinished | :ready => []
  }
}

test "every word of the sheet is printed, whatever its stamp" {
  set_time_limit(120s)
  wanted = each(Stamp.all)
  tab = open_tab("/")
  tab.click("Example")
  its_notices = earn(tab, wanted)
  on_screen = tab.texts(css("#sheet"))

  tab.resize(paper_width, paper_height)
  tab.set_printing(true)
  expect tab.texts(css("#sheet")) == on_screen
  expect stamp(tab) == "{wanted.title} {wanted.detail}"
  expect notices(tab) == its_notices
  expect tab.texts(css("[data-item=plywood]"))
    == ["Plywood and blankets to cover the glass: greenhouse (north)"]
  expect tab.bounding_boxes(css(".plan .quarter")).size == 4
  expect tab.is_visible(css(".plan .wires")) == (wanted == :wires)
}

test "the sheet is printed even while the page is asking whether to delete a job" {
  set_time_limit(120s)
  tab = open_tab("/")
  click_each(tab, ["Example", "Jobs", "Delete No. 0001"])
  expect tab.is_visible("Delete job No. 0001?")
  tab.set_printing(true)
  expect tab.is_visible(css("#sheet")) and not tab.is_visible("Delete job No. 0001?")
}

test "the paper has the sheet and nothing else, whatever is open or has gone wrong" {
  set_time_limit(120s)
  dialogs = each(0..=2)
  tab = open_tab("/")
  tab.set_storage_full(each(false, true))
  click_each(tab, ["Over 15m", "Example"])
  click_each(tab, ["Jobs", "Delete No. 0001"][..dialogs])
  on_sheet = tab.texts(css("#sheet"))
  tab.set_printing(true)
  expect tab.texts(css("body")) == on_sheet
}

test "with no signal, the page opens on its saved job and goes on saving" {
  set_time_limit(120s)
  tab = open_tab("/")
  tab.click("Example")
  tab.set_network(:offline)
  tab.reload()
  expect stamp(tab) == "Ready to load survey complete"

  answer(tab, "Wires", ["I can't be sure"])
  tab.reload()
  expect stamp(tab) == "On hold doubt about wires"
  expect listed_jobs(tab, part: "td:has(.badge)")
    == ["On hold doubt about wires", "On hold wires not checked yet"]
}

const public_files = embed "../public/"

fn kept_files() -> List<Text> { config.offline?.files else [] }

test "every file in public/ is kept for when there's no signal" {
  expect kept_files().sorted() == public_files.map(((name, _)) => "{name}").sorted()
}

test "each thing that can lie beneath a side has a picture that's kept" {
  thing = each(Question.beneath.choices())
  expect kept_files().has("pictures/{thing.name}.svg")
}

test "random clicks, typing and reloads never break the page" {
  set_time_limit(120s)
  tab = open_tab("/")
  tab.click("Example")
  tab.run_random_steps(300)
}
