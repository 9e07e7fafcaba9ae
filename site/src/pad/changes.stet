// Each change that the form can make to the open job, and the note of what it did to the list.
part of pad

import locale
import ../loading { Difference }

pub fn give(answer: Answer) { change_answers((it, here) => it.give(here, answer)) }

pub fn withdraw(answer: Answer) { change_answers((it, here) => it.withdraw(here, answer)) }

// A job is dated by its first answer.
fn change_answers(make_change: pure fn(edit Garden, Int)) {
  (here, today) = (@tree_number, locale.local_date(Clock.now()))
  record_step(@place)
  change_with_note(it => {
    make_change(edit it.garden, here)
    if it.surveyed_on is none { it.surveyed_on = today }
  })
}

// Returns the tree's number, or none if another tab has just filled the job or deleted it.
pub fn add_tree() -> Int? {
  record_step(@place)
  try save_open_job(it => it.garden.add())
}

// `seen` is the tree that the surveyor was asked about. Another tab may have changed it meanwhile.
pub fn remove_tree_as_seen(job_number: Int, tree_number: Int, seen: Tree) {
  // These go by what the tab has heard, so that a refusal saves nothing and isn't a step for Undo.
  if job_number != @job_number { return }
  if @garden.has_changed(tree_number, seen) { return say_not_removed(tree_number) }
  if not @garden.can_remove(tree_number) { return }

  // A tab that was frozen only hears of a change as it saves, so the save has the last word.
  record_step(@place.at_tree(tree_number))
  outcome = change_with_note(it => it.garden.remove_as_seen(tree_number, seen))
  if outcome == :changed { say_not_removed(tree_number) } else { go_to_first_tree() }
}

fn say_not_removed(tree_number: Int) {
  toasts.show("{wording.tag(tree_number)} has changed, so it wasn't removed.")
}

pub fn name_tree(name: Str) {
  here = @tree_number
  save_open_job(it => it.garden.rename(here, name))
}

pub fn change_details(make_change: pure fn(edit Details)) {
  save_open_job(it => make_change(edit it.details))
}

pub var last_difference = Difference {}

fn change_with_note<R: Owned>(make_change: pure fn(edit Job) -> R) -> ignorable R? {
  before = copy @garden
  outcome = save_open_job(make_change)
  @last_difference = loading.difference(before, @garden)
  outcome
}

fn clear_note() { @last_difference = Difference {} }
