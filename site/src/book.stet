// The book of numbered job sheets. It's what the browser saves.
import json { Json, RawJson }
import time
import ./garden { Garden }
import ./survey { Survey }

pub data Details { customer: Text = "", address: Text = "", price: Text = "", notes: Text = "" }

// The garden has no default, so that a job which has lost its trees doesn't open as a blank one.
pub data Job { surveyed_on: time.Date? = none, details: Details = Details {}, garden: Garden }

pub fn Job.new() -> Job { Job { garden: Garden() } }

pub Job is Json {
  is_saved = true
  version = 2

  // Whatever takes this for a JobV1, as an older page does, then finds it damaged and keeps it.
  // Under a new name the trees would be skipped, and lost at the next save.
  garden as "survey"

  fn upgrade(take old: JobV1) -> Job {
    Job {
      surveyed_on: old.surveyed_on,
      details: Details {
        customer: old.details.customer,
        address: old.details.address,
        price: old.details.price,
        notes: old.details.notes,
      },
      garden: Garden.of_one_tree(old.details.tree, old.survey),
    }
  }
}

// This is how every job was saved when it could only have one tree.
data JobV1 {
  surveyed_on: time.Date? = none,
  details: DetailsV1 = DetailsV1 {},
  survey: Survey = Survey(),
}

data DetailsV1 {
  customer: Text = "",
  address: Text = "",
  tree: Text = "",
  price: Text = "",
  notes: Text = "",
}

pub JobV1 is Json

// `damaged` has what was stored for each job that can't be read.
pub type Book {
  pub readonly jobs: Map<Int, Job>,
  pub readonly damaged: Map<Int, RawJson> = Map(),
  last_number: Int,
}
  // There's always a sheet to write on, and no number is given out twice.
  claim @jobs.size > 0
  claim every number, _ in @jobs { number <= @last_number }
  claim every number, _ in @damaged { number <= @last_number and not @jobs.has(number) }

// In storage a damaged job stays among the others, so use `from_text` and `to_text`.
pub Book is Json {
  is_saved = true
  skip damaged
}

// A book whose jobs haven't been read.
data StoredBook is Json { jobs: Map<Int, RawJson>, last_number: Int }

pub fn from_text(text: Str) -> Book? {
  // Only its own text tells a blank job from one that has lost its tree.
  blank = Garden()
  if json.try_decode<Book>(text) is some(book) and book.jobs.all((_, job) => job.garden != blank) {
    return book
  }

  read_each_job(try json.try_decode<StoredBook>(text))
}

pub fn to_text(book: Book) -> Text {
  var texts = book.jobs.map((number, job) => (number, write_job(job)))
  for number, text in book.damaged { texts.push((number, text)) }

  // Storage would take a job that had moved for a loss, and keep a second copy of the book. Only a
  // damaged one has forgotten its place.
  if not book.damaged.is_empty() { texts.sort_by(it => it.0) }
  json.encode(StoredBook { jobs: Map.of(texts, it => it), last_number: book.last_number })
}

// A job that has only ever had T1 keeps its old form. Storage would take an upgrade of the whole
// book for a loss, and its second copy could leave no room to save the first.
fn write_job(job: Job) -> RawJson {
  if job.garden.last_number > 1 { return json.encode_raw(job) }

  json.encode_raw(JobV1 {
    surveyed_on: job.surveyed_on,
    details: DetailsV1 {
      customer: job.details.customer,
      address: job.details.address,
      tree: job.garden.trees[1].name,
      price: job.details.price,
      notes: job.details.notes,
    },
    survey: job.garden.trees[1].survey.joined(job.garden.access),
  })
}

fn read_job(stored: RawJson) -> Job? {
  // JobV1 has to keep its default, by which a job that had lost its only tree would open as blank.
  fields = try json.try_decode<Map<Text, RawJson>>(stored.text())
  if not fields.has("survey") { return none }
  json.try_decode<Job>(stored.text())
}

fn read_each_job(stored: StoredBook) -> Book? {
  // A book is only refused for its numbers, and never for what's in a job.
  spec is_numbered = every number, _ in stored.jobs { number <= stored.last_number }
  claim if stored.jobs.size > 0 and is_numbered and stored.last_number < Int.max_value() {
    result is not none
  }

  // Each job is read from its own text alone, or else that text is kept.
  claim if result is some(book) {
    every number, text in stored.jobs {
      book.jobs.get(number) == read_job(text)
        and (book.jobs.has(number) or book.damaged.get(number) == text)
    }
  }

  claim if result is some(book) { book.last_number >= stored.last_number }

  var last_number = stored.last_number
  if stored.jobs.is_empty() or stored.jobs.any((number, _) => number > last_number) { return none }

  var jobs = Map<Int, Job>(), damaged = Map<Int, RawJson>()
  for number, text in stored.jobs {
    invariant every done, _ in jobs { stored.jobs.has(done) and not _rest.has(done) }
    invariant every done, _ in damaged {
      stored.jobs.has(done) and not _rest.has(done) and not jobs.has(done)
    }

    invariant every done, it in stored.jobs {
      _rest.has(done)
        or (jobs.get(done) == read_job(it) and (jobs.has(done) or damaged.get(done) == it))
    }

    if read_job(text) is some(job) { jobs[number] = job } else { damaged[number] = text }
  }

  if jobs.is_empty() {
    last_number = try last_number.checked_add(1)
    jobs[last_number] = Job()
  }

  Book { jobs, damaged, last_number }
}

pub fn Book.new() -> Book {
  var jobs = Map<Int, Job>()
  jobs[1] = Job()
  Book { jobs, last_number: 1 }
}

pub fn Book.newest(self) -> Int {
  claim @jobs.has(result)
  claim every number, _ in @jobs { number <= result }

  @jobs.keys().max() else panic("a book always has a job")
}

// Does nothing and returns none if the job has gone, as when another tab has just deleted it.
pub fn Book.change<R: Owned>(edit self, number: Int, make_change: pure fn(edit Job) -> R) -> R? {
  claim @jobs.has(number) == (old @jobs).has(number) and @last_number == old @last_number
  claim identical(@damaged, old @damaged)
  claim every other: Int {
    other == number or @jobs.get(other) == (old @jobs).get(other)
  }

  // The job gets that change and no other.
  claim if (old @jobs).get(number) is some(job) { @jobs.get(number) == changed(job, make_change) }

  if edit @jobs.get(number) is some(job) { some(make_change(edit job)) } else { none }
}

fn changed<R: Owned>(take job: Job, make_change: pure fn(edit Job) -> R) -> Job {
  _ = make_change(edit job)
  job
}

// Returns the job's number. `own` is the sheet that the caller started last. If that's still the
// latest and just the same, it's used again, so a second press doesn't waste one.
pub fn Book.start(edit self, job: Job, own: Int?) -> Int {
  // Nobody is handed a sheet that someone else started, or one behind a later job.
  claim result == own or not (old @jobs).has(result)
  claim every number, _ in @jobs { number <= result }

  spec is_repeated = own == old @last_number and (old @jobs).get(old @last_number) == job
  claim @jobs.get(result) == job
  claim if is_repeated { identical(self, old self) } else { result > old @last_number }
  claim identical(@damaged, old @damaged)
  claim every other: Int {
    other == result or @jobs.get(other) == (old @jobs).get(other)
  }

  if own == @last_number and @jobs.get(@last_number) == job { @last_number } else { @add(job) }
}

// Returns the job's number.
pub fn Book.add(edit self, job: Job) -> Int {
  claim result > old @last_number and @jobs.get(result) == job
  claim every number, other in old @jobs { @jobs.get(number) == other }
  claim identical(@damaged, old @damaged)

  @last_number += 1
  @jobs[@last_number] = job
  @last_number
}

// Taking out the only job that can be read leaves a blank one under a new number.
pub fn Book.remove(edit self, number: Int) {
  claim not @jobs.has(number) and not @damaged.has(number) and @last_number >= old @last_number
  claim every other, job in old @jobs { other == number or @jobs.get(other) == job }
  claim every other, text in old @damaged { other == number or @damaged.get(other) == text }

  _ = @damaged.swap_remove(number)
  if not @jobs.has(number) { return }
  if @jobs.size == 1 { _ = @add(Job()) }
  _ = @jobs.swap_remove(number)
}
