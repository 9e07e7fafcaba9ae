import test_tabs { css, open_tab }
import ./helpers { answer }
import ./questions { Stop }

with test_tabs

test "every stop and the sheet fit a small phone" {
  set_time_limit(120s)
  tab = open_tab("/")
  tab.resize(340, 700)
  tab.click("Example")
  answer(tab, "Details", [])
  tab.type("Site address", "Llanfairpwllgwyngyll".repeat(5))
  for stop in Stop.all {
    answer(tab, stop.label, [])
    expect not tab.overflows_horizontally(css("html"))
    expect not tab.overflows_horizontally(css("#walk footer"))
  }
}

test "the example prints as the sheet alone, on one side of A4" {
  set_time_limit(120s)
  (width, height) = (718, 1046)  // This is A4 inside its margins, in pixels.
  tab = open_tab("/")
  tab.resize(width, height)
  tab.click("Lift the crown")
  tab.click("Example")
  expect tab.is_visible(css("#walk")) and tab.is_visible("Print") and tab.is_visible(css(".toast"))

  tab.set_printing(true)
  expect not (tab.is_visible(css("#walk"))
    or tab.is_visible("Print")
    or tab.is_visible(css(".toast")))
  expect tab.is_visible(css(".stamp")) and tab.bounding_box(css("main")).height < F64(height)
}

test "random clicks, typing and reloads never break the page" {
  set_time_limit(120s)
  tab = open_tab("/")
  tab.click("Example")
  tab.run_random_steps(300)
}
