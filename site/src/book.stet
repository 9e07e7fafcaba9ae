// The book of numbered job sheets. It's what the browser saves.
import json { Json }
import time
import ./survey { Survey }

pub data Details {
  customer: Text = "",
  address: Text = "",
  tree: Text = "",
  price: Text = "",
  notes: Text = "",
}

pub data Job {
  surveyed_on: time.Date? = none,
  details: Details = Details {},
  survey: Survey = Survey(),
}

pub type Book { pub readonly jobs: Map<Int, Job>, last_number: Int }
  // There's always a sheet to write on, and no number is given out twice.
  claim @jobs.size > 0
  claim every number, _ in @jobs { number <= @last_number }

pub Book is Json

pub fn Book.new() -> Book {
  var jobs = Map<Int, Job>()
  jobs[1] = Job {}
  Book { jobs, last_number: 1 }
}

pub fn Book.newest(self) -> Int {
  claim @jobs.has(result)
  claim every number, _ in @jobs { number <= result }

  @jobs.keys().max() else panic("a book always has a job")
}

// Does nothing if the job has gone, as when another tab has just deleted it.
pub fn Book.change(edit self, number: Int, make_change: pure fn(edit Job)) {
  claim @jobs.has(number) == (old @jobs).has(number) and @last_number == old @last_number
  claim every other: Int {
    other == number or @jobs.get(other) == (old @jobs).get(other)
  }

  // The job gets that change and no other.
  claim if (old @jobs).get(number) is some(job) { @jobs.get(number) == changed(job, make_change) }

  if edit @jobs.get(number) is some(job) { make_change(edit job) }
}

fn changed(take job: Job, make_change: pure fn(edit Job)) -> Job {
  make_change(edit job)
  job
}

// Returns the job's number. `own` is the sheet that the caller started last. If that's still the
// latest and just the same, it's used again, so a second press doesn't waste one.
pub fn Book.start(edit self, job: Job, own: Int?) -> Int {
  // Nobody is handed a sheet that someone else started, or one behind a later job.
  claim result == own or not (old @jobs).has(result)
  claim every number, _ in @jobs { number <= result }

  spec is_repeated = own == old @last_number and (old @jobs).get(old @last_number) == job
  claim @jobs.get(result) == job
  claim if is_repeated { identical(self, old self) } else { result > old @last_number }
  claim every other: Int {
    other == result or @jobs.get(other) == (old @jobs).get(other)
  }

  if own == @last_number and @jobs.get(@last_number) == job { @last_number } else { @add(job) }
}

// Returns the job's number.
pub fn Book.add(edit self, job: Job) -> Int {
  claim result > old @last_number and @jobs.get(result) == job
  claim every number, other in old @jobs { @jobs.get(number) == other }

  @last_number += 1
  @jobs[@last_number] = job
  @last_number
}

// Taking out the only job leaves a blank one under a new number.
pub fn Book.remove(edit self, number: Int) {
  claim not @jobs.has(number) and @last_number >= old @last_number
  claim every other, job in old @jobs { other == number or @jobs.get(other) == job }

  if not @jobs.has(number) { return }
  if @jobs.size == 1 { _ = @add(Job {}) }
  _ = @jobs.swap_remove(number)
}
