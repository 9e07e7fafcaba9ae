// The loading list. It's never stored, so it can't fall out of step with the answers.
import ./kit { Item, calls_for }
import ./survey { Answer, Survey }

// `reasons` has every answer that calls for the item, in the order of the form.
pub data Line { key item: Item, reasons: List<Answer> }

pub fn needs(survey: Survey, item: Item) -> Bool {
  survey.answers.any(answer => calls_for(answer.choice, item))
}

pub fn reasons_for(survey: Survey, item: Item) -> List<Answer> {
  claim every answer: Answer {
    result.has(answer) == (survey.answers.has(answer) and calls_for(answer.choice, item))
  }

  reasons = survey.answers.filter(answer => calls_for(answer.choice, item))
  reasons.sorted_by(answer => (Int(answer.stop), Int(answer.choice)))
}

pub fn list(survey: Survey) -> List<Line> {
  // An item is listed exactly when some answer calls for it, and then only once.
  claim every item: Item { result.any(line => line.item == item) == needs(survey, item) }
  claim every i in 1..result.size { Int(result[i - 1].item) < Int(result[i].item) }

  // Each line gives all of its reasons, and has at least one.
  claim every line in result {
    line.reasons == reasons_for(survey, line.item) and not line.reasons.is_empty()
  }

  var lines = List<Line>()
  for done, item in Item.all {
    invariant every other: Item {
      lines.any(line => line.item == other) == (Int(other) < done and needs(survey, other))
    }

    if needs(survey, item) {
      lines.push(Line { item, reasons: reasons_for(survey, item) })
    }
  }

  lines
}

// What a change of answer did to the list. `kept` has the items that lost one reason and stayed
// for another that they already had.
pub data Difference { added: List<Item> = [], removed: List<Item> = [], kept: List<Line> = [] }

pub fn difference(before: Survey, after: Survey) -> Difference {
  claim every item: Item {
    result.added.has(item) == (needs(after, item) and not needs(before, item))
  }

  claim every item: Item {
    result.removed.has(item) == (needs(before, item) and not needs(after, item))
  }

  claim every item: Item {
    result.kept.any(line => line.item == item) == is_kept(before, after, item)
  }

  // A kept item is given just the reasons that it had before and still has.
  claim every line in result.kept {
    every answer: Answer {
      line.reasons.has(answer)
        == (calls_for(answer.choice, line.item)
          and before.answers.has(answer)
          and after.answers.has(answer))
    }
  }

  // Each list is in the order of the loading list, so it names nothing twice.
  claim is_in_order(result.added) and is_in_order(result.removed)
  claim every i in 1..result.kept.size { Int(result.kept[i - 1].item) < Int(result.kept[i].item) }

  var found = Difference {}
  for done, item in Item.all {
    invariant every other: Item {
      found.added.has(other)
        == (Int(other) < done and needs(after, other) and not needs(before, other))
    }

    invariant every other: Item {
      found.removed.has(other)
        == (Int(other) < done and needs(before, other) and not needs(after, other))
    }

    invariant every other: Item {
      found.kept.any(line => line.item == other)
        == (Int(other) < done and is_kept(before, after, other))
    }

    invariant is_in_order(found.added) and is_in_order(found.removed)

    earlier = reasons_for(before, item)
    remaining = still_given(earlier, after)
    prove earlier.is_empty() == not needs(before, item)
    prove (0 < remaining.size < earlier.size) == is_kept(before, after, item)
    if earlier.is_empty() {
      if needs(after, item) { found.added.push(item) }
    } else if not needs(after, item) {
      found.removed.push(item)
    } else if 0 < remaining.size < earlier.size {
      found.kept.push(Line { item, reasons: remaining })
    }
  }

  found
}

fn still_given(answers: [Answer], survey: Survey) -> List<Answer> {
  claim every it: Answer {
    result.has(it) == (answers.has(it) and survey.answers.has(it))
  }

  claim (result.size > 0) == (any it in answers { survey.answers.has(it) })
  claim (result.size < answers.size) == (any it in answers { not survey.answers.has(it) })

  answers.filter(answer => survey.answers.has(answer))
}

spec fn is_kept(before: Survey, after: Survey, item: Item) -> Bool {
  opaque
  (any lost in before.answers { calls_for(lost.choice, item) and not after.answers.has(lost) })
    and (any left in before.answers { calls_for(left.choice, item) and after.answers.has(left) })
}

spec fn is_in_order(items: [Item]) -> Bool {
  every i in 1..items.size { Int(items[i - 1]) < Int(items[i]) }
}
