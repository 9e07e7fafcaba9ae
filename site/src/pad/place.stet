// The job, the tree and the stop that this tab is at. Each tab keeps its own, and comes back to
// them after a reload.
part of pad

import ../questions { Stop }

live saved_job_number = storage.slot<Int?>("open-job", none, area: :session)
live saved_tree_number = storage.slot<Int?>("open-tree", none, area: :session)
live saved_stop = storage.slot("stop", Stop.work, area: :session)

pub live job_number = match @saved_job_number.value {
  some(held) if @jobs.has(held) => held
  else => @newest
}

pub live job: Job = @jobs.get(@job_number) else panic("the open job is in the book")
pub live garden = @job.garden
pub live is_numbered = wording.is_numbered(@garden)
live first_tree_number = @garden.numbers()[0]

pub live tree_number = match @saved_tree_number.value {
  some(held) if @garden.trees.has(held) => held
  else => @first_tree_number
}

pub live tree: Tree = @garden.trees[@tree_number]
pub live stop = @saved_stop.value
pub live place = Place { tree_number: @tree_number, stop: @stop }
pub live current: Survey = @garden.survey_at(@tree_number, @stop)

fn save_job_number(open: Int) { @saved_job_number.set(open) }

fn save_place(next: Place) {
  @saved_tree_number.set(next.tree_number)
  @saved_stop.set(next.stop)
}

pub fn walk_to(next: Place) {
  save_place(next)
  clear_note()
}

// Staying at the same side would invite a tick that was meant for the tree which has gone.
fn go_to_first_tree() {
  next_stop = if @stop.is_at_tree() { Stop.work } else { @stop }
  save_place(Place { tree_number: @first_tree_number, stop: next_stop })
}

// A tab holds on to its job and its tree while other tabs add more, and says so if it has to leave.
task hold_place {
  restart on @job_number, @tree_number, @saved_tree_number.value

  if @saved_job_number.value != @job_number { settle_on_job() }
  if @saved_tree_number.value != @tree_number { settle_on_tree() }
}

fn settle_on_job() {
  held = @saved_job_number.value else return save_job_number(@job_number)
  fate = if @damaged_numbers.has(held) { "can't be read" } else { "was deleted" }
  toasts.show("Job {wording.serial(held)} {fate}. This is {wording.serial(@job_number)}.")
  open_job(@job_number)
}

fn settle_on_tree() {
  held = @saved_tree_number.value else return save_place(@place)
  toasts.show("{wording.tag(held)} was removed. This is {wording.tag(@tree_number)}.")
  go_to_first_tree()
}
