// The surveyor's pad, which is the page's state. This file has her book of saved jobs, and starts,
// opens and deletes them. Each other concern has a part of its own in pad/.
//
// Only `delete_job` and the six `save_` functions that app.stet lists may write to storage. Keep
// each of them to one purpose, since the claim there trusts them.
import storage
import widgets/toasts
import ./book { Book, Details, Job, from_text, to_text }
import ./garden { Garden, Tree }
import ./route { Place }
import ./survey { Answer, Survey }
import ./wording

// The parts' tasks run in this order, which is also the order of notices that come together.
part pad/changes, pad/undo, pad/broken_book, pad/retry, pad/later_job, pad/place

// A survey can't be done again from the office, so it's kept in the area that outlasts a crash.
// Undo is forgotten when another tab saves, or it would erase that tab's work.
live saved = storage.slot(
  "job-book",
  Book(),
  from_text: from_text,
  to_text: to_text,
  area: :unsent,
  on.outside_change: forget_changes(),
)

pub live jobs = @saved.value.jobs
pub live damaged_numbers = @saved.value.damaged.keys()
live newest = @saved.value.newest()

// This takes no number, so that its callers can't reach another job. It returns none if another tab
// has just deleted the open one.
fn save_open_job<R: Owned>(make_change: pure fn(edit Job) -> R) -> ignorable R? {
  open = @job_number
  @saved.change(book => book.change(open, make_change))
}

fn save_new_job(fresh: Job, own: Int?) -> Int { @saved.change(book => book.start(fresh, own)) }

pub fn delete_job(job_number: Int) { @saved.change(book => book.remove(job_number)) }

pub fn open_job(job_number: Int) {
  save_job_number(job_number)
  save_newest_seen(@newest)
  forget_changes()
  walk_to(Place { tree_number: @first_tree_number, stop: :work })
}

var last_started: Int? = none

pub fn start_job(fresh: Job) {
  started = save_new_job(fresh, @last_started)
  @last_started = started
  is_put_away = started != @job_number and @job != Job() and not @is_unsaved
  if is_put_away {
    toasts.show("Job {wording.serial(@job_number)} is saved under Jobs.")
  }

  open_job(started)
}
