// The book of numbered job sheets, and the rules for changing it.
import json { RawJson }
import time
import ./garden { Garden }

part book/stored_forms

pub data Details { customer: Text = "", address: Text = "", price: Text = "", notes: Text = "" }

// The garden has no default, so that a job which has lost its trees doesn't open as a blank one.
pub data Job { surveyed_on: time.Date? = none, details: Details = Details {}, garden: Garden }

pub fn Job.new() -> Job { Job { garden: Garden() } }

// `damaged` has what was stored for each job that can't be read.
pub type Book {
  pub readonly jobs: Map<Int, Job>,
  pub readonly damaged: Map<Int, RawJson> = Map(),
  last_number: Int,
}
  // There's always a sheet to write on, and no number is given out twice.
  claim @jobs.size > 0
  claim every number, _ in @jobs { number <= @last_number }
  claim every number, _ in @damaged { number <= @last_number and not @jobs.has(number) }

pub fn Book.new() -> Book {
  var jobs = Map<Int, Job>()
  jobs[1] = Job()
  Book { jobs, last_number: 1 }
}

pub fn Book.newest(self) -> Int {
  claim @jobs.has(result)
  claim every number, _ in @jobs { number <= result }

  @jobs.keys().max() else panic("a book always has a job")
}

// Does nothing and returns none if the job has gone, as when another tab has just deleted it.
pub fn Book.change<R: Owned>(edit self, number: Int, make_change: pure fn(edit Job) -> R) -> R? {
  claim @jobs.has(number) == (old @jobs).has(number) and @last_number == old @last_number
  claim identical(@damaged, old @damaged)
  claim every other: Int {
    other == number or @jobs.get(other) == (old @jobs).get(other)
  }

  // The job gets that change and no other.
  claim if (old @jobs).get(number) is some(job) { @jobs.get(number) == changed(job, make_change) }

  if edit @jobs.get(number) is some(job) { some(make_change(edit job)) } else { none }
}

fn changed<R: Owned>(take job: Job, make_change: pure fn(edit Job) -> R) -> Job {
  _ = make_change(edit job)
  job
}

// Returns the job's number. `own` is the sheet that the caller started last. If that's still the
// latest and just the same, it's used again, so a second press doesn't waste one.
pub fn Book.start(edit self, job: Job, own: Int?) -> Int {
  // Nobody is handed a sheet that someone else started, or one behind a later job.
  claim result == own or not (old @jobs).has(result)
  claim every number, _ in @jobs { number <= result }

  spec is_repeated = own == old @last_number and (old @jobs).get(old @last_number) == job
  claim @jobs.get(result) == job
  claim if is_repeated { identical(self, old self) } else { result > old @last_number }
  claim identical(@damaged, old @damaged)
  claim every other: Int {
    other == result or @jobs.get(other) == (old @jobs).get(other)
  }

  if own == @last_number and @jobs.get(@last_number) == job { @last_number } else { @add(job) }
}

// Returns the job's number.
pub fn Book.add(edit self, job: Job) -> Int {
  claim result > old @last_number and @jobs.get(result) == job
  claim every number, other in old @jobs { @jobs.get(number) == other }
  claim identical(@damaged, old @damaged)

  @last_number += 1
  @jobs[@last_number] = job
  @last_number
}

// Taking out the only job that can be read leaves a blank one under a new number.
pub fn Book.remove(edit self, number: Int) {
  claim not @jobs.has(number) and not @damaged.has(number) and @last_number >= old @last_number
  claim every other, job in old @jobs { other == number or @jobs.get(other) == job }
  claim every other, text in old @damaged { other == number or @damaged.get(other) == text }

  _ = @damaged.swap_remove(number)
  if not @jobs.has(number) { return }
  if @jobs.size == 1 { _ = @add(Job()) }
  _ = @jobs.swap_remove(number)
}
