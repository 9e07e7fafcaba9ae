// The surveyor's pad: her saved jobs, the one that's open, and where she has got to on her walk.
import locale
import storage
import extra/undo
import widgets/toasts
import ./book { Book, Details, Job, from_text, to_text }
import ./garden { Garden, Tree }
import ./loading { Difference }
import ./route { Place }
import ./survey { Answer, Survey }
import ./wording

part pad/broken_book, pad/retry, pad/later_job, pad/place

// A survey can't be done again from the office, so it's kept in the area that outlasts a crash.
// Undo is forgotten when another tab saves, or it would erase that tab's work.
live saved = storage.slot(
  "job-book",
  Book(),
  from_text: from_text,
  to_text: to_text,
  area: :unsent,
  on.outside_change: forget_changes(),
)

pub live jobs = @saved.value.jobs
pub live damaged_numbers = @saved.value.damaged.keys()

live newest = @saved.value.newest()

// Undo goes back to the place where the change was made, so that it never happens out of sight.
var history = undo.History<(Place, Garden)>.new()
pub live can_undo = @history.can_undo()

pub var last_difference = Difference {}

// Only the functions that app.stet lists may write to storage, so keep each to one purpose.
// This one takes no number, so that its callers can't reach another job.
fn save_open_job<R: Owned>(make_change: pure fn(edit Job) -> R) -> ignorable R? {
  open = @job_number
  @saved.change(book => book.change(open, make_change))
}

fn save_new_job(fresh: Job, own: Int?) -> Int { @saved.change(book => book.start(fresh, own)) }

pub fn delete_job(job_number: Int) { @saved.change(book => book.remove(job_number)) }

pub fn give(answer: Answer) { change_answers((it, here) => it.give(here, answer)) }

pub fn withdraw(answer: Answer) { change_answers((it, here) => it.withdraw(here, answer)) }

// A job is dated by its first answer.
fn change_answers(make_change: pure fn(edit Garden, Int)) {
  (here, today) = (@tree_number, locale.local_date(Clock.now()))
  @history.record((@place, @garden))
  save_with_note(it => {
    make_change(edit it.garden, here)
    if it.surveyed_on is none { it.surveyed_on = today }
  })
}

// Returns the tree's number, or none if another tab has just filled the job or deleted it.
pub fn add_tree() -> Int? {
  @history.record((@place, @garden))
  try save_open_job(it => it.garden.add())
}

// Another tab may have deleted the job, or changed its trees, while the surveyor was being asked.
pub fn remove_tree(job_number: Int, tree_number: Int, seen: Tree) {
  if job_number != @job_number { return }
  if @garden.has_changed(tree_number, seen) { return say_not_removed(tree_number) }
  if not @garden.can_remove(tree_number) { return }
  @history.record((@place.at_tree(tree_number), @garden))
  save_with_note(it => it.garden.remove_as_seen(tree_number, seen))

  // A tab that was frozen only hears of the change as it saves.
  if job_number == @job_number and @garden.has_changed(tree_number, seen) {
    return say_not_removed(tree_number)
  }

  go_to_first_tree()
}

fn say_not_removed(tree_number: Int) {
  toasts.show("{wording.tag(tree_number)} has changed, so it wasn't removed.")
}

pub fn undo_change() {
  var step = (@place, @garden)
  if not @history.undo(edit step) { return }
  (changed_at, earlier) = take step
  walk_to(changed_at)

  // A tab that was frozen may not have heard of another tab's answers, and mustn't erase them.
  seen = copy @garden
  save_with_note(it => if it.garden == seen { it.garden.go_back_to(earlier) })
}

fn clear_note() { @last_difference = Difference {} }

fn forget_changes() {
  @history.clear()
  clear_note()
}

fn save_with_note(make_change: pure fn(edit Job)) {
  before = copy @garden
  save_open_job(make_change)
  @last_difference = loading.difference(before, @garden)
}

pub fn name_tree(name: Str) {
  here = @tree_number
  save_open_job(it => it.garden.rename(here, name))
}

pub fn change_details(make_change: pure fn(edit Details)) {
  save_open_job(it => make_change(edit it.details))
}

pub fn open_job(job_number: Int) {
  save_job_number(job_number)
  save_newest_seen(@newest)
  forget_changes()
  walk_to(Place { tree_number: @first_tree_number, stop: :work })
}

var last_started: Int? = none

pub fn start_job(fresh: Job) {
  started = save_new_job(fresh, @last_started)
  @last_started = started
  is_put_away = started != @job_number and @job != Job() and not @is_unsaved
  if is_put_away {
    toasts.show("Job {wording.serial(@job_number)} is saved under Jobs.")
  }

  open_job(started)
}
