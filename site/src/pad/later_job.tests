import random
import test_tabs { BrowserTab, css, open_tab, wait }
import ../example
import ../helpers {
  delete_from_jobs, listed_jobs, open_from_jobs, serial, store_text, stored_book, stored_text,
}

with test_tabs

// What the tab says of later jobs, without the notice's buttons.
fn later_notices(tab: BrowserTab) -> List<Text> {
  tab.texts(css(".toast", showing: "later job")).map(it => "{it.cut_text(" Open it").0}")
}

test "a tab stays on its job when another starts later ones, and offers the latest" {
  first = open_tab("/")
  first.click("Example")
  second = open_tab("/")
  second.click("New job")
  second.type("Which tree", "Oak")
  second.click("New job")
  expect later_notices(first) == ["No. 0004 is a later job than this one."]

  wait(1m)
  first.click("Lift the crown")
  expect serial(first) == "No. 0002"
  expect later_notices(first) == ["No. 0004 is a later job than this one."]

  first.click("Open it")
  expect serial(first) == "No. 0004" and later_notices(first) == []
  open_from_jobs(first, 2)
  expect serial(first) == "No. 0002" and later_notices(first) == []
  expect later_notices(second) == []
}

test "a later job that can't be read brings no notice, but the next one does" {
  first = open_tab("/")
  first.click("Example")
  with_torn_job = `,[3,"torn out"]],"last_number":3}`
  store_text(first, stored_text(first).replace(`],"last_number":2}`, with_torn_job))
  expect serial(first) == "No. 0002" and first.count(css(".toast")) == 0
  expect listed_jobs(first)[0] == "No. 0003 Can't be read"

  open_tab("/").click("New job")
  expect later_notices(first) == ["No. 0004 is a later job than this one."]
}

test "the notice of a later job is in sight anywhere on a phone's page, and isn't printed" {
  set_time_limit(120s)
  tab = open_tab("/")
  tab.resize(375, 667)
  tab.click("Example")
  open_tab("/").click("New job")
  for part in ["h1", ".firm"] {
    tab.click(css(part))
    wait(1s)
    box = tab.bounding_box(css(".toast"))
    expect 0.0 <= box.x and box.x + box.width <= 375.0
    expect 0.0 <= box.y and box.y + box.height <= 667.0
  }

  tab.set_printing(true)
  expect tab.texts(css("body")) == tab.texts(css("#sheet"))
  tab.set_printing(false)
  expect later_notices(tab) == ["No. 0003 is a later job than this one."]
}

// A browser may bring back its tabs after a crash, each with what it had stored for itself.
test "a tab that remembers a job which a crash took is told when it comes back" {
  tab = open_tab("/")
  tab.click("Example")
  older = stored_text(tab)
  tab.click("New job")
  if each(false, true) { open_from_jobs(tab, 2) }

  newer = stored_text(tab)
  store_text(tab, older, is_heard: false)
  tab.reload()
  expect serial(tab) == "No. 0002" and later_notices(tab) == []
  store_text(tab, newer)
  expect serial(tab) == "No. 0002"
  expect later_notices(tab) == ["No. 0003 is a later job than this one."]
}

test "a job that was started while storage was full isn't news to its own tab later" {
  tab = open_tab("/")
  tab.click("Example")
  tab.set_storage_full(true)
  tab.click("New job")
  open_from_jobs(tab, 2)
  tab.set_storage_full(false)
  wait(10s)
  tab.reload()
  expect serial(tab) == "No. 0002" and later_notices(tab) == []
  expect stored_book(tab).newest() == 3
}

const dismiss_later = css(".toast[data-kind=warning] [aria-label=Dismiss]")

type Move = start | recover | open | accept | dismiss | delete | tick | reload

// `unseen` has the jobs that have turned up since she last chose one, or dismissed the notice.
data Surveyor { tab: BrowserTab, open: Int, unseen: List<Int> = [] }

fn Surveyor.choose(edit self, number: Int) {
  @open = number
  @unseen = []
}

// Makes the move in her tab, and notes what it should do there. `number` is a job in the book.
fn Surveyor.make(edit self, move: Move, number: Int) {
  match move {
    :start => {
      @tab.click("New job")
      @choose(stored_book(@tab).newest())
    }
    // This is how a job comes back after a crash.
    :recover => {
      var book = stored_book(@tab)
      _ = book.add(example.job())
      store_text(@tab, to_text(book))
    }
    :open => {
      open_from_jobs(@tab, number)
      @choose(number)
    }
    :accept => if @unseen.max() is some(latest) {
      @tab.click("Open it")
      @choose(latest)
    }
    :dismiss => if not @unseen.is_empty() {
      @tab.click(dismiss_later)
      @unseen = []
    }
    :delete => delete_from_jobs(@tab, number)
    :tick => @tab.click("Lift the crown")
    :reload => @tab.reload()
  }
}

test "whatever two tabs do, neither is left behind a job that turned up without being told" {
  set_time_limit(120s)
  var dice = random.new(each(1..=4))
  first = open_tab("/")
  first.click("Example")
  var surveyors = [Surveyor { tab: first, open: 2 }, Surveyor { tab: open_tab("/"), open: 2 }]
  for _ in 0..40 {
    before = stored_book(first).jobs.keys().sorted()
    chosen = before[before.size - 1 - dice.below(min(before.size, 3))]
    surveyors[dice.below(2)].make(Move.all[dice.below(Move.all.size)], chosen)

    after = stored_book(first).jobs.keys().sorted()
    for edit her in surveyors {
      if not after.has(her.open) { her.choose(after[after.size - 1]) }
      her.unseen = after.filter(it => it > her.open and (her.unseen.has(it) or not before.has(it)))
      expect serial(her.tab) == wording.serial(her.open)
      expect later_notices(her.tab) == match her.unseen.max() {
        some(latest) => ["{wording.serial(latest)} is a later job than this one."]
        none => []
      }
    }
  }
}
