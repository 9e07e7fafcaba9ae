// The surveyor's pad: her saved jobs, the one that's open, and where she has got to on her walk.
import locale
import router
import storage
import extra/undo
import widgets/toasts
import ./book { Book, Details, Job, from_text, to_text }
import ./garden { Garden, Tree }
import ./loading { Difference }
import ./questions { Stop }
import ./route { Place }
import ./survey { Answer, Survey }
import ./wording

// A survey can't be done again from the office, so it's kept in the area that outlasts a crash.
// Undo is forgotten when another tab saves, or it would erase that tab's work.
live saved = storage.slot(
  "job-book",
  Book(),
  from_text: from_text,
  to_text: to_text,
  area: :unsent,
  on.outside_change: forget_changes(),
)

// Each tab keeps its own place, and comes back to it after a reload.
live saved_job_number = storage.slot<Int?>("open-job", none, area: :session)
live saved_tree_number = storage.slot<Int?>("open-tree", none, area: :session)
live saved_stop = storage.slot("stop", Stop.work, area: :session)
live saved_newest_seen = storage.slot<Int?>("newest-seen", none, area: :session)

pub live is_unreadable = @saved.is_unreadable

// A tab keeps its jobs if the stored book breaks, so a book is only fresh if the tab had none.
var has_had_jobs = false
pub live is_fresh = not @has_had_jobs or @saved.found is none

pub live is_unsaved = @saved.has_failed
pub live jobs = @saved.value.jobs
pub live damaged_numbers = @saved.value.damaged.keys()

live newest = @saved.value.newest()

pub live job_number = if @saved_job_number.value is some(held) and @jobs.has(held) {
  held
} else {
  @newest
}

// The surveyor knows of the jobs up to this one. It comes down if the book loses its latest jobs,
// since a crash or a failed save may bring their numbers round again.
live newest_seen = min(@saved_newest_seen.value else @newest, @newest)
live later_job: Int? = if @newest > max(@newest_seen, @job_number) { @newest } else { none }

pub live job: Job = @jobs.get(@job_number) else panic("the open job is in the book")
pub live garden = @job.garden
pub live is_numbered = wording.is_numbered(@garden)
live first_tree_number = @garden.numbers()[0]

pub live tree_number = if @saved_tree_number.value is some(held) and @garden.trees.has(held) {
  held
} else {
  @first_tree_number
}

pub live tree: Tree = @garden.trees[@tree_number]
pub live stop = @saved_stop.value
pub live place = Place { tree_number: @tree_number, stop: @stop }
pub live current: Survey = @garden.survey_at(@tree_number, @stop)

// Undo goes back to the place where the change was made, so that it never happens out of sight.
var history = undo.History<(Place, Garden)>.new()
pub live can_undo = @history.can_undo()

pub var last_difference = Difference {}

// These seven are all that may write to storage, as app.stet claims, so keep each to one purpose.
// The first takes no number, so that its callers can't reach another job.
fn save_open_job<R: Owned>(make_change: pure fn(edit Job) -> R) -> ignorable R? {
  open = @job_number
  @saved.change(book => book.change(open, make_change))
}

fn save_new_job(fresh: Job, own: Int?) -> Int { @saved.change(book => book.start(fresh, own)) }

pub fn delete_job(job_number: Int) { @saved.change(book => book.remove(job_number)) }

fn save_again() {
  @saved.change(_ => {})
}

fn save_job_number(open: Int) { @saved_job_number.set(open) }

fn save_newest_seen(seen: Int) { @saved_newest_seen.set(seen) }

fn save_place(next: Place) {
  @saved_tree_number.set(next.tree_number)
  @saved_stop.set(next.stop)
}

pub fn walk_to(next: Place) {
  save_place(next)
  @last_difference = Difference {}
}

pub fn give(answer: Answer) { change_answers((it, here) => it.give(here, answer)) }

pub fn withdraw(answer: Answer) { change_answers((it, here) => it.withdraw(here, answer)) }

// A job is dated by its first answer.
fn change_answers(make_change: pure fn(edit Garden, Int)) {
  (here, today) = (@tree_number, locale.local_date(Clock.now()))
  @history.record((@place, @garden))
  save_with_note(it => {
    make_change(edit it.garden, here)
    if it.surveyed_on is none { it.surveyed_on = today }
  })
}

// Returns the tree's number, or none if another tab has just filled the job or deleted it.
pub fn add_tree() -> Int? {
  @history.record((@place, @garden))
  try save_open_job(it => it.garden.add())
}

// Another tab may have deleted the job, or changed its trees, while the surveyor was being asked.
pub fn remove_tree(job_number: Int, tree_number: Int, seen: Tree) {
  if job_number != @job_number { return }
  if @garden.has_changed(tree_number, seen) { return say_not_removed(tree_number) }
  if not @garden.can_remove(tree_number) { return }
  @history.record((@place.at_tree(tree_number), @garden))
  save_with_note(it => it.garden.remove_as_seen(tree_number, seen))

  // A tab that was frozen only hears of the change as it saves.
  if job_number == @job_number and @garden.has_changed(tree_number, seen) {
    return say_not_removed(tree_number)
  }

  go_to_first_tree()
}

fn say_not_removed(tree_number: Int) {
  toasts.show("{wording.tag(tree_number)} has changed, so it wasn't removed.")
}

// Staying at the same side would invite a tick that was meant for the tree which has gone.
fn go_to_first_tree() {
  save_place(Place {
    tree_number: @first_tree_number,
    stop: if @stop.is_at_tree() { :work } else { @stop },
  })
}

pub fn undo_change() {
  var step = (@place, @garden)
  if not @history.undo(edit step) { return }
  (changed_at, earlier) = take step
  walk_to(changed_at)

  // A tab that was frozen may not have heard of another tab's answers, and mustn't erase them.
  seen = copy @garden
  save_with_note(it => if it.garden == seen { it.garden.go_back_to(earlier) })
}

fn forget_changes() {
  @history.clear()
  @last_difference = Difference {}
}

fn save_with_note(make_change: pure fn(edit Job)) {
  before = copy @garden
  save_open_job(make_change)
  @last_difference = loading.difference(before, @garden)
}

pub fn name_tree(name: Str) {
  here = @tree_number
  save_open_job(it => it.garden.rename(here, name))
}

pub fn change_details(make_change: pure fn(edit Details)) {
  save_open_job(it => make_change(edit it.details))
}

pub fn open_job(job_number: Int) {
  save_job_number(job_number)
  save_newest_seen(@newest)
  forget_changes()
  walk_to(Place { tree_number: @first_tree_number, stop: :work })
}

var last_started: Int? = none

pub fn start_job(fresh: Job) {
  started = save_new_job(fresh, @last_started)
  @last_started = started
  is_put_away = started != @job_number and @job != Job() and not @saved.has_failed
  if is_put_away {
    toasts.show("Job {wording.serial(@job_number)} is saved under Jobs.")
  }

  open_job(started)
}

task notice_jobs {
  run while @saved.found is not none and not @is_unreadable

  @has_had_jobs = true
}

// A slot only tries again at its next change, which a finished survey may never get.
task save_when_possible {
  run while @is_unsaved

  loop {
    await sleep(5s)
    save_again()
    save_job_number(@job_number)
    save_newest_seen(@newest_seen)
    save_place(@place)
  }
}

task guard_unsaved_work {
  run while @is_unsaved

  await router.ask_before_leaving("Your latest changes aren't saved. Leave anyway?")
}

task keep_newest_seen {
  run while @saved_newest_seen.value != @newest_seen

  save_newest_seen(@newest_seen)
}

// Another tab may have started it, or it may have come back a moment after a crash.
task offer_later_job {
  restart on @later_job

  later = @later_job else return
  notice = "{wording.serial(later)} is a later job than this one."
  if await toasts.show_with_button(notice, "Open it", kind: :warning, duration: 0s) {
    open_job(later)
  } else {
    save_newest_seen(later)
  }
}

// A tab holds on to its job and its tree while other tabs add more, and says so if it has to leave.
task hold_place {
  restart on @job_number, @tree_number, @saved_tree_number.value

  if @saved_job_number.value != @job_number { settle_on_job() }
  if @saved_tree_number.value != @tree_number { settle_on_tree() }
}

fn settle_on_job() {
  held = @saved_job_number.value else return save_job_number(@job_number)
  fate = if @damaged_numbers.has(held) { "can't be read" } else { "was deleted" }
  toasts.show("Job {wording.serial(held)} {fate}. This is {wording.serial(@job_number)}.")
  open_job(@job_number)
}

fn settle_on_tree() {
  held = @saved_tree_number.value else return save_place(@place)
  toasts.show("{wording.tag(held)} was removed. This is {wording.tag(@tree_number)}.")
  go_to_first_tree()
}
