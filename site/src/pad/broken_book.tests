import test_tabs { css, open_tab }
import ../helpers {
  answer, answer_everything, entry, listed_jobs, open_three_jobs, stamp, store_text, stored_jobs,
  stored_text,
}

with test_tabs

test "a book that is itself broken is refused, and not shown as ready" {
  tab = open_tab("/")
  answer_everything(tab)
  text = stored_text(tab)
  damaged = each(
    text.first_bytes(text.size - 1),
    text.replace(`"jobs":[`, `"jobs":[[1,{}],`),
    text.replace(`"last_number":1`, `"last_number":0`),
    `{"jobs":[],"last_number":1}`,
  )

  store_text(tab, damaged)
  tab.reload()
  expect tab.has_text(css(".alert"), "couldn't be read")
  expect stamp(tab) == "On hold wires not checked yet"
}

test "an open tab doesn't call the old jobs a fresh book" {
  tab = open_three_jobs()
  store_text(tab, "torn")
  expect entry(tab, "Customer") == "Cedar" and not tab.has_text(css("body"), "fresh book")
}

const fresh_warning =
  "The jobs that were saved in this browser couldn't be read, so this is a fresh book."

const last_copy_warning = "The book saved in this browser couldn't be read, but this tab still has its jobs. Change any job to save them again."

test "the warning of a broken book says which jobs the tab has, until they're saved" {
  set_time_limit(120s)
  (is_reloaded, is_heard) = (each(false, true), each(false, true))
  tab = open_three_jobs()
  store_text(tab, "torn", is_heard: is_heard)
  if is_reloaded { tab.reload() }
  (warning, job_count) = if is_reloaded { (fresh_warning, 1) } else { (last_copy_warning, 3) }
  if is_reloaded or is_heard { expect tab.texts(css(".alert")) == [warning] }

  tab.set_storage_full(true)
  answer(tab, "North", ["Open lawn"])
  expect tab.texts(css(".alert")) == [warning] and listed_jobs(tab).size == job_count

  tab.set_storage_full(false)
  answer(tab, "West", ["Open lawn"])
  expect tab.count(css(".alert")) == 0 and stored_jobs(tab).size == job_count

  // A book that began fresh has old jobs of its own by now.
  store_text(tab, "torn again")
  expect tab.texts(css(".alert")) == [last_copy_warning]

  store_text(tab, none)
  store_text(tab, "torn")
  expect tab.texts(css(".alert")) == [fresh_warning] and tab.count(css(".zone.unsurveyed")) == 4
}
