// How a book is stored as text. Each job is in one of two forms: version 1, which has room for one
// tree, or version 2, which has a whole garden.
part of book

import json { Json }
import ../survey { Survey }

// A slot needs this line, but it would drop the damaged jobs and write the rest as version 2. So
// only `from_text` and `to_text` should read or write a book.
pub Book is Json {
  is_saved = true
  skip damaged
}

// A book whose jobs haven't been read. A damaged job stays among the others.
data StoredBook is Json { jobs: Map<Int, RawJson>, last_number: Int }

pub fn from_text(text: Str) -> Book? {
  // This is only a short cut, since a sound book is quicker to read in one go. Read that way, a job
  // that has lost its tree looks blank, so a book with a blank job has to be read a job at a time.
  blank = Garden()
  if json.try_decode<Book>(text) is some(book) and book.jobs.all((_, job) => job.garden != blank) {
    return book
  }

  read_each_job(try json.try_decode<StoredBook>(text))
}

fn read_each_job(stored: StoredBook) -> Book? {
  // A book is only refused for its numbers, and never for what's in a job.
  spec has_given_out_numbers = every number, _ in stored.jobs { number <= stored.last_number }
  claim if stored.jobs.size > 0 and has_given_out_numbers and stored.last_number < Int.max_value() {
    result is not none
  }

  // Each job is read from its own text alone, or else that text is kept.
  claim if result is some(book) {
    every number, text in stored.jobs {
      book.jobs.get(number) == read_job(text)
        and (book.jobs.has(number) or book.damaged.get(number) == text)
    }
  }

  claim if result is some(book) { book.last_number >= stored.last_number }

  var last_number = stored.last_number
  if stored.jobs.is_empty() or stored.jobs.any((number, _) => number > last_number) { return none }

  var jobs = Map<Int, Job>(), damaged = Map<Int, RawJson>()
  for number, text in stored.jobs {
    invariant every done, _ in jobs { stored.jobs.has(done) and not _rest.has(done) }
    invariant every done, _ in damaged {
      stored.jobs.has(done) and not _rest.has(done) and not jobs.has(done)
    }

    invariant every done, it in stored.jobs {
      _rest.has(done)
        or (jobs.get(done) == read_job(it) and (jobs.has(done) or damaged.get(done) == it))
    }

    if read_job(text) is some(job) { jobs[number] = job } else { damaged[number] = text }
  }

  if jobs.is_empty() {
    last_number = try last_number.checked_add(1)
    jobs[last_number] = Job()
  }

  Book { jobs, damaged, last_number }
}

pub fn to_text(book: Book) -> Text {
  var texts = book.jobs.map((number, job) => (number, write_job(job)))
  for number, text in book.damaged { texts.push((number, text)) }

  // Storage would take a job that had moved for a loss, and keep a second copy of the book. Only a
  // damaged one has forgotten its place.
  if not book.damaged.is_empty() { texts.sort_by(it => it.0) }
  json.encode(StoredBook { jobs: Map.of(texts, it => it), last_number: book.last_number })
}

fn read_job(stored: RawJson) -> Job? {
  // JobV1 has to keep its default, by which a job that had lost its only tree would open as blank.
  fields = try json.try_decode<Map<Text, RawJson>>(stored.text())
  if not fields.has("survey") { return none }
  json.try_decode<Job>(stored.text())
}

// A job that has only ever had T1 keeps its old form. Storage would take an upgrade of the whole
// book for a loss, and its second copy could leave no room to save the first.
fn write_job(job: Job) -> RawJson {
  if job.garden.last_number > 1 { json.encode_raw(job) } else { json.encode_raw(downgrade(job)) }
}

pub Job is Json {
  is_saved = true
  version = 2

  // Whatever takes this for a JobV1, as an older page does, then finds it damaged and keeps it.
  // Under a new name the trees would be skipped, and lost at the next save.
  garden as "survey"

  fn upgrade(take old: JobV1) -> Job {
    Job {
      surveyed_on: old.surveyed_on,
      details: Details {
        customer: old.details.customer,
        address: old.details.address,
        price: old.details.price,
        notes: old.details.notes,
      },
      garden: Garden.of_one_tree(old.details.tree, old.survey),
    }
  }
}

// This is the reverse of `upgrade`, for a job that has only ever had T1.
fn downgrade(job: Job) -> JobV1 {
  JobV1 {
    surveyed_on: job.surveyed_on,
    details: DetailsV1 {
      customer: job.details.customer,
      address: job.details.address,
      tree: job.garden.trees[1].name,
      price: job.details.price,
      notes: job.details.notes,
    },
    survey: job.garden.trees[1].survey.joined(job.garden.access),
  }
}

// Its one survey has both the tree's answers and those at Access.
data JobV1 {
  surveyed_on: time.Date? = none,
  details: DetailsV1 = DetailsV1 {},
  survey: Survey = Survey(),
}

data DetailsV1 {
  customer: Text = "",
  address: Text = "",
  tree: Text = "",
  price: Text = "",
  notes: Text = "",
}

pub JobV1 is Json
