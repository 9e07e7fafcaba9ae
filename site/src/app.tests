import test_tabs { css, open_tab }
import ./helpers { answer, go_to, listed_jobs, stamp }
import ./questions { Question, Stop }

with test_tabs

test "every stop and the sheet fit a small phone" {
  set_time_limit(120s)
  tab = open_tab("/")
  tab.resize(340, 700)
  tab.click("Example")
  go_to(tab, "Details")
  tab.type("Site address", "Llanfairpwllgwyngyll".repeat(5))
  for stop in Stop.all {
    go_to(tab, stop.label)
    expect not tab.overflows_horizontally(css("html"))
    expect not tab.overflows_horizontally(css("#walk footer"))
  }

  // Nothing is left off the sheet to make it fit.
  on_phone = tab.texts(css("#sheet"))
  tab.resize(1280, 800)
  expect tab.texts(css("#sheet")) == on_phone
}

test "with no signal, the page opens on its saved job and goes on saving" {
  set_time_limit(120s)
  tab = open_tab("/")
  tab.click("Example")
  tab.set_network(:offline)
  tab.reload()
  expect stamp(tab) == "Ready to load survey complete"

  answer(tab, "Wires", ["I can't be sure"])
  tab.reload()
  expect stamp(tab) == "On hold doubt about wires"
  expect listed_jobs(tab, part: "td:has(.badge)")
    == ["On hold doubt about wires", "On hold wires not checked yet"]
}

const public_files = embed "../public/"

fn kept_files() -> List<Text> { config.offline?.files else [] }

test "every file in public/ is kept for when there's no signal" {
  expect kept_files().sorted() == public_files.map(((name, _)) => "{name}").sorted()
}

test "each thing that can lie beneath a side has a picture that's kept" {
  thing = each(Question.beneath.choices())
  expect kept_files().has("pictures/{thing.name}.svg")
}

test "random clicks, typing and reloads never break the page" {
  set_time_limit(120s)
  tab = open_tab("/")
  tab.click("Example")
  tab.run_random_steps(300)
}
