// The loading list. It's never stored, so it can't fall out of step with the answers.
import ./kit { Item, calls_for }
import ./survey { Answer, Survey }

// `reasons` has every answer that calls for the item, in the order of the form.
pub data Line { key item: Item, reasons: List<Answer> }

pub fn needs(survey: Survey, item: Item) -> Bool {
  survey.answers.any(answer => calls_for(answer.choice, item))
}

pub fn reasons_for(survey: Survey, item: Item) -> List<Answer> {
  claim every answer: Answer {
    result.has(answer) == (survey.answers.has(answer) and calls_for(answer.choice, item))
  }

  reasons = survey.answers.filter(answer => calls_for(answer.choice, item))
  reasons.sorted_by(answer => (Int(answer.stop), Int(answer.choice)))
}

pub fn list(survey: Survey) -> List<Line> {
  // An item is listed exactly when some answer calls for it, and then only once.
  claim every item: Item { result.any(line => line.item == item) == needs(survey, item) }
  claim every i in 1..result.size { Int(result[i - 1].item) < Int(result[i].item) }

  // Each line gives all of its reasons, and has at least one.
  claim every line in result {
    line.reasons == reasons_for(survey, line.item) and not line.reasons.is_empty()
  }

  var lines = List<Line>()
  for done, item in Item.all {
    invariant every other: Item {
      lines.any(line => line.item == other) == (Int(other) < done and needs(survey, other))
    }

    if needs(survey, item) {
      lines.push(Line { item, reasons: reasons_for(survey, item) })
    }
  }

  lines
}

// What a change of answer did to the list. `kept` has the items that lost one reason and stayed
// for another that they already had.
pub data Difference { added: List<Item> = [], removed: List<Item> = [], kept: List<Line> = [] }

pub fn difference(before: Survey, after: Survey) -> Difference {
  var found = Difference {}
  for item in Item.all {
    earlier = reasons_for(before, item)
    remaining = earlier.filter(answer => after.answers.has(answer))
    if earlier.is_empty() {
      if needs(after, item) { found.added.push(item) }
    } else if not needs(after, item) {
      found.removed.push(item)
    } else if 0 < remaining.size < earlier.size {
      found.kept.push(Line { item, reasons: remaining })
    }
  }

  found
}
