// The answers that have been given about one tree, or about the way in. Everything on the sheet is
// worked out from these.
import json { Json }
import ./questions { Choice, Question, Stop, always_asks, are_rivals, brings_up }

pub data Answer { stop: Stop, choice: Choice }

pub type Survey { pub readonly answers: List<Answer> }
  // No answer outlives the question that it was given to.
  // allow(slow-guard): The form has room for only a hundred or so answers.
  claim every answer in @answers { is_asked(@answers, answer.stop, answer.choice.question) }
  // No two answers contradict each other.
  // allow(slow-guard): The form has room for only a hundred or so answers.
  claim every a in @answers {
    every b in @answers { not a.contradicts(b) }
  }

// Reading refuses saved answers that break the claims above.
pub Survey is Json

pub fn Answer.contradicts(self, other: Answer) -> Bool {
  @stop == other.stop and are_rivals(@choice, other.choice)
}

fn is_asked(answers: [Answer], stop: Stop, question: Question) -> Bool {
  always_asks(stop, question)
    or answers.any(it => it.stop == stop and brings_up(it.choice, question))
}

pub fn Survey.new() -> Survey { Survey { answers: [] } }

pub fn Survey.has(self, stop: Stop, choice: Choice) -> Bool {
  @answers.has(Answer { stop, choice })
}

pub fn Survey.asks(self, stop: Stop, question: Question) -> Bool {
  is_asked(@answers, stop, question)
}

pub fn Survey.has_answered(self, stop: Stop, question: Question) -> Bool {
  claim result == (any choice: Choice { choice.question == question and @has(stop, choice) })

  @answers.any(it => it.stop == stop and it.choice.question == question)
}

pub fn Survey.questions(self, stop: Stop) -> List<Question> {
  claim every question: Question { result.has(question) == @asks(stop, question) }

  Question.all.filter(question => @asks(stop, question))
}

pub fn Survey.open_questions(self, stop: Stop) -> List<Question> {
  claim every question: Question {
    result.has(question) == (@asks(stop, question) and not @has_answered(stop, question))
  }

  @questions(stop).filter(question => not @has_answered(stop, question))
}

// What has been chosen at a stop, in the order of the form.
pub fn Survey.choices(self, stop: Stop) -> List<Choice> {
  claim every choice: Choice { result.has(choice) == @has(stop, choice) }

  Choice.all.filter(choice => @has(stop, choice))
}

pub fn Survey.is_done(self, stop: Stop) -> Bool {
  claim result
    == (every question: Question { not @asks(stop, question) or @has_answered(stop, question) })

  Question.all.all(question => not @asks(stop, question) or @has_answered(stop, question))
}

// Gives an answer in place of any that it contradicts. It's ignored if its question isn't being
// asked, which can happen when another tab has just changed the survey.
pub fn Survey.give(edit self, given: Answer) {
  spec was_asked = (old self).asks(given.stop, given.choice.question)
  claim if was_asked { @answers.has(given) } else { identical(self, old self) }
  claim every other in old @answers { other.stop == given.stop or @answers.has(other) }

  // Any other answer stays exactly when it doesn't contradict this one and is still asked for.
  claim every other: Answer {
    if was_asked and other != given {
      @answers.has(other)
        == ((old @answers).has(other)
          and not other.contradicts(given)
          and @asks(other.stop, other.choice.question))
    }
  }

  if not @asks(given.stop, given.choice.question) or @answers.has(given) { return }
  var answers = @answers.filter(other => not other.contradicts(given))
  answers.push(given)
  @answers = without_orphans(answers)
}

pub fn Survey.withdraw(edit self, withdrawn: Answer) {
  claim every other in old @answers { other.stop == withdrawn.stop or @answers.has(other) }

  // Any other answer stays exactly when it's still asked for.
  claim every other: Answer {
    @answers.has(other)
      == ((old @answers).has(other)
        and other != withdrawn
        and @asks(other.stop, other.choice.question))
  }

  // An answer that brings up no question goes alone.
  claim if (every question: Question { not brings_up(withdrawn.choice, question) }) {
    every other in old @answers { other == withdrawn or @answers.has(other) }
  }

  @answers = without_orphans(@answers.filter(other => other != withdrawn))
}

// These two are for claims, which can't edit a survey.
pub fn after_giving(before: Survey, answer: Answer) -> Survey {
  var after = before
  after.give(answer)
  after
}

pub fn after_withdrawing(before: Survey, answer: Answer) -> Survey {
  var after = before
  after.withdraw(answer)
  after
}

// Returns the answers at a stop, and then all the rest.
pub fn Survey.split(self, stop: Stop) -> (Survey, Survey) {
  claim every it: Answer {
    result.0.answers.has(it) == (@answers.has(it) and it.stop == stop)
  }

  claim every it: Answer {
    result.1.answers.has(it) == (@answers.has(it) and it.stop != stop)
  }

  (
    Survey { answers: @answers.filter(it => it.stop == stop) },
    Survey { answers: @answers.filter(it => it.stop != stop) },
  )
}

// This is the reverse of `split`.
pub fn Survey.joined(self, other: Survey) -> Survey {
  proved require every a in @answers {
    every b in other.answers { a.stop != b.stop }
  }

  Survey { answers: @answers + other.answers }
}

// Drops the answers to questions that nothing brings up any more. One pass is enough, since a
// question comes after its causes.
fn without_orphans(answers: [Answer]) -> List<Answer> {
  claim every it: Answer {
    result.has(it) == (answers.has(it) and is_asked(result, it.stop, it.choice.question))
  }

  // An answer is only lost if it, or one before it at its stop, had no question to begin with.
  claim every it in answers { result.has(it) or has_orphan_by(answers, it) }

  var kept = List<Answer>()
  for done, question in Question.all {
    invariant every it: Answer {
      kept.has(it)
        == (Int(it.choice.question) < done
          and answers.has(it)
          and is_asked(kept, it.stop, it.choice.question))
    }

    invariant every it in answers {
      Int(it.choice.question) >= done or kept.has(it) or has_orphan_by(answers, it)
    }

    kept += answers.filter(
      it => it.choice.question == question and is_asked(kept, it.stop, question)
    )
  }

  kept
}

spec fn has_orphan_by(answers: [Answer], last: Answer) -> Bool {
  any it in answers {
    it.stop == last.stop
      and Int(it.choice.question) <= Int(last.choice.question)
      and not is_asked(answers, it.stop, it.choice.question)
  }
}
