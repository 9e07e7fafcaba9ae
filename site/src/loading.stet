// The loading list. It's never stored, so it can't fall out of step with the answers.
import ./garden { Garden }
import ./kit { Item, calls_for }
import ./survey { Answer, Survey }

// An answer, and the number of the tree that it's about. One from Access has no tree.
pub data Reason { tree_number: Int?, answer: Answer }

// `reasons` has every answer that calls for the item, in the order of the walk.
pub data Line { key item: Item, reasons: List<Reason> }

pub fn needs(survey: Survey, item: Item) -> Bool {
  survey.answers.any(answer => calls_for(answer.choice, item))
}

pub fn is_needed(garden: Garden, item: Item) -> Bool {
  claim result == (any it: Reason { is_given(garden, it) and calls_for(it.answer.choice, item) })

  prove every answer in garden.access.answers {
    is_given(garden, Reason { tree_number: none, answer })
  }

  prove every number, tree in garden.trees {
    every answer in tree.survey.answers { is_given(garden, Reason { tree_number: number, answer }) }
  }

  needs(garden.access, item) or garden.trees.any((_, tree) => needs(tree.survey, item))
}

pub fn trees_that_need(garden: Garden, item: Item) -> List<Int> {
  claim every number: Int {
    result.has(number) == (garden.trees.get(number) is some(tree) and needs(tree.survey, item))
  }

  garden.numbers().filter(number => needs(garden.trees[number].survey, item))
}

fn is_given(garden: Garden, reason: Reason) -> Bool {
  number = reason.tree_number else return garden.access.answers.has(reason.answer)
  garden.trees.get(number) is some(tree) and tree.survey.answers.has(reason.answer)
}

fn reasons_in(survey: Survey, tree_number: Int?, item: Item) -> List<Reason> {
  claim every it: Reason {
    result.has(it)
      == (it.tree_number == tree_number
        and survey.answers.has(it.answer)
        and calls_for(it.answer.choice, item))
  }

  var answers = survey.answers.filter(answer => calls_for(answer.choice, item))
  answers.sort_by(answer => (Int(answer.stop), Int(answer.choice)))
  answers.map(answer => Reason { tree_number, answer })
}

pub fn reasons_for(garden: Garden, item: Item) -> List<Reason> {
  claim every it: Reason {
    result.has(it) == (is_given(garden, it) and calls_for(it.answer.choice, item))
  }

  var reasons = List<Reason>()
  numbers = garden.numbers()
  for done, number in numbers {
    invariant every it: Reason {
      reasons.has(it)
        == (it.tree_number is some(tree_number)
          and numbers[..done].has(tree_number)
          and is_given(garden, it)
          and calls_for(it.answer.choice, item))
    }

    reasons += reasons_in(garden.trees[number].survey, number, item)
  }

  reasons + reasons_in(garden.access, none, item)
}

pub fn list(garden: Garden) -> List<Line> {
  // An item is listed exactly when some answer calls for it, and then only once.
  claim every item: Item {
    result.any(line => line.item == item) == is_needed(garden, item)
  }

  claim every i in 1..result.size { Int(result[i - 1].item) < Int(result[i].item) }

  // Each line gives all of its reasons, and has at least one.
  claim every line in result {
    line.reasons == reasons_for(garden, line.item) and not line.reasons.is_empty()
  }

  var lines = List<Line>()
  for done, item in Item.all {
    invariant every other: Item {
      lines.any(line => line.item == other) == (Int(other) < done and is_needed(garden, other))
    }

    if is_needed(garden, item) {
      lines.push(Line { item, reasons: reasons_for(garden, item) })
    }
  }

  lines
}

// `reasons` has those that the item had before and still has. `tree_numbers` has every tree that
// needs it now, even one that has just swapped its reason for another.
pub data Kept { key item: Item, reasons: List<Reason>, tree_numbers: List<Int> }

// What a change did to the list. `kept` has the items that lost one reason and stayed for another
// that they already had.
pub data Difference { added: List<Item> = [], removed: List<Item> = [], kept: List<Kept> = [] }

pub fn difference(before: Garden, after: Garden) -> Difference {
  claim every item: Item {
    result.added.has(item) == (is_needed(after, item) and not is_needed(before, item))
  }

  claim every item: Item {
    result.removed.has(item) == (is_needed(before, item) and not is_needed(after, item))
  }

  claim every item: Item {
    result.kept.any(line => line.item == item) == is_kept(before, after, item)
  }

  // A kept item is given just the reasons that it had before and still has.
  claim every line in result.kept {
    every it: Reason {
      line.reasons.has(it)
        == (calls_for(it.answer.choice, line.item) and is_given(before, it) and is_given(after, it))
    }
  }

  claim every line in result.kept { line.tree_numbers == trees_that_need(after, line.item) }

  // Each list is in the order of the loading list, so it names nothing twice.
  claim is_in_order(result.added) and is_in_order(result.removed)
  claim every i in 1..result.kept.size { Int(result.kept[i - 1].item) < Int(result.kept[i].item) }

  var found = Difference {}
  for done, item in Item.all {
    invariant every other: Item {
      found.added.has(other)
        == (Int(other) < done and is_needed(after, other) and not is_needed(before, other))
    }

    invariant every other: Item {
      found.removed.has(other)
        == (Int(other) < done and is_needed(before, other) and not is_needed(after, other))
    }

    invariant every other: Item {
      found.kept.any(line => line.item == other)
        == (Int(other) < done and is_kept(before, after, other))
    }

    earlier = reasons_for(before, item)
    remaining = still_given(earlier, after)
    prove earlier.is_empty() == not is_needed(before, item)
    if earlier.is_empty() {
      if is_needed(after, item) { found.added.push(item) }
    } else if not is_needed(after, item) {
      found.removed.push(item)
    } else if 0 < remaining.size < earlier.size {
      found.kept.push(Kept { item, reasons: remaining, tree_numbers: trees_that_need(after, item) })
    }
  }

  found
}

fn still_given(reasons: [Reason], garden: Garden) -> List<Reason> {
  claim every it: Reason { result.has(it) == (reasons.has(it) and is_given(garden, it)) }
  claim (result.size > 0) == (any it in reasons { is_given(garden, it) })
  claim (result.size < reasons.size) == (any it in reasons { not is_given(garden, it) })

  reasons.filter(reason => is_given(garden, reason))
}

spec fn is_kept(before: Garden, after: Garden, item: Item) -> Bool {
  opaque
  (any lost: Reason {
    calls_for(lost.answer.choice, item) and is_given(before, lost) and not is_given(after, lost)
  })
    and (any left: Reason {
      calls_for(left.answer.choice, item) and is_given(before, left) and is_given(after, left)
    })
}

spec fn is_in_order(items: [Item]) -> Bool {
  every i in 1..items.size { Int(items[i - 1]) < Int(items[i]) }
}
