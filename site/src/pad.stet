// The surveyor's pad: her saved jobs, the one that's open, and where she has got to on her walk.
import locale
import storage
import ./book { Book, Details, Job }
import ./questions { Stop }
import ./survey { Answer, Survey }

// A survey can't be done again from the office, so it's kept in the area that outlasts a crash.
live saved = storage.slot("job-book", Book(), area: :unsent)

// Each tab keeps its own place, and comes back to it after a reload.
live saved_stop = storage.slot("stop", Stop.work, area: :session)

pub live is_unreadable = @saved.is_unreadable
pub live number = @saved.value.newest()
pub live job: Job = @saved.value.jobs.get(@number) else panic("the open job is in the book")
pub live current = @job.survey
pub live stop = @saved_stop.value

pub fn walk_to(next: Stop) { @saved_stop.set(next) }

pub fn give(answer: Answer) { change_survey(survey => survey.give(answer)) }

pub fn withdraw(answer: Answer) { change_survey(survey => survey.withdraw(answer)) }

// A job is dated by its first answer.
fn change_survey(make_change: pure fn(edit Survey)) {
  (open, today) = (@number, locale.local_date(Clock.now()))
  @saved.change(jobs => jobs.change(open, it => {
    make_change(edit it.survey)
    if it.surveyed_on is none { it.surveyed_on = today }
  }))
}

pub fn change_details(make_change: pure fn(edit Details)) {
  open = @number
  @saved.change(jobs => jobs.change(open, it => make_change(edit it.details)))
}
