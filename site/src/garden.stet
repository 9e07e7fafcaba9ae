// The trees that one visit covers, and the way in to them.
import json { Json }
import ./questions { Stop }
import ./survey { Answer, Survey, after_giving, after_withdrawing }

const max_trees = 12

pub data Tree { name: Text = "", survey: Survey }

pub fn Tree.is_done(self) -> Bool {
  claim result == (every stop: Stop { stop == :access or @survey.is_done(stop) })

  Stop.all.all(stop => stop == :access or @survey.is_done(stop))
}

// Each tree is kept under the number that's tagged on its trunk.
pub type Garden {
  pub readonly trees: Map<Int, Tree>,
  pub readonly access: Survey,
  pub readonly last_number: Int,
}
  claim 1 <= @trees.size <= max_trees
  claim every number, _ in @trees { 1 <= number <= @last_number }
  // Access is answered once for the whole garden, and nothing else is.
  claim every answer in @access.answers { answer.stop == :access }
  claim every _, tree in @trees {
    every answer in tree.survey.answers { answer.stop != :access }
  }

// Reading refuses a saved garden that breaks the claims above, or has a number twice.
pub Garden is Json

pub fn Garden.new() -> Garden { Garden.of_one_tree("", Survey()) }

// `survey` has both the tree's answers and those at Access.
pub fn Garden.of_one_tree(name: Str, survey: Survey) -> Garden {
  claim result.trees.size == 1 and result.last_number == 1 and result.trees[1].name == name
  claim every it: Answer {
    result.survey_at(1, it.stop).answers.has(it) == survey.answers.has(it)
  }

  (access, rest) = survey.split(:access)
  var trees = Map<Int, Tree>()
  trees[1] = Tree { name, survey: rest }
  Garden { trees, access, last_number: 1 }
}

pub fn Garden.numbers(self) -> List<Int> {
  claim every number: Int { result.has(number) == @trees.has(number) }
  claim result.size == @trees.size
  claim every i in 1..result.size { result[i - 1] < result[i] }

  @trees.keys().sorted()
}

// The survey that takes the answers at a stop, for someone who is at that tree.
pub fn Garden.survey_at(self, number: Int, stop: Stop) -> read Survey {
  if stop == :access { @access } else { @trees[number].survey }
}

// The garden as it would be if that were its only tree.
pub fn Garden.only(self, number: Int) -> Garden {
  require @trees.has(number)
  claim result.access == @access and result.trees.get(number) == @trees[number]
  claim every other: Int { result.trees.has(other) == (other == number) }

  var trees = Map<Int, Tree>()
  trees[number] = @trees[number]
  Garden { ..self, trees }
}

// Like `withdraw` and `rename`, this leaves the trees alone if that one has gone, as when another
// tab has just removed it.
pub fn Garden.give(edit self, number: Int, answer: Answer) {
  claim if (old @trees).has(number) {
    @survey_at(number, answer.stop)
      == after_giving((old self).survey_at(number, answer.stop), answer)
  }

  claim differs_only_at(self, old self, number, answer.stop)

  if answer.stop == :access {
    @access.give(answer)
  } else if edit @trees.get(number) is some(tree) {
    tree.survey.give(answer)
  }
}

pub fn Garden.withdraw(edit self, number: Int, answer: Answer) {
  claim if (old @trees).has(number) {
    @survey_at(number, answer.stop)
      == after_withdrawing((old self).survey_at(number, answer.stop), answer)
  }

  claim differs_only_at(self, old self, number, answer.stop)

  if answer.stop == :access {
    @access.withdraw(answer)
  } else if edit @trees.get(number) is some(tree) {
    tree.survey.withdraw(answer)
  }
}

pub fn Garden.rename(edit self, number: Int, name: Str) {
  claim differs_only_in(self, old self, number) and @last_number == old @last_number
  claim @trees.get(number) == (old @trees).get(number).map(tree => Tree { ..tree, name })

  if edit @trees.get(number) is some(tree) { tree.name = name }
}

pub fn Garden.can_add(self) -> Bool { @trees.size < max_trees }

// Returns the new tree's number, or none if the garden is full.
pub fn Garden.add(edit self) -> Int? {
  claim (result is none) == ((old @trees).size == 12)
  claim if result is some(number) {
    number == old @last_number + 1
      and @last_number == number
      and @trees.get(number) == Tree { survey: Survey() }
      and differs_only_in(self, old self, number)
  } else {
    identical(self, old self)
  }

  if not @can_add() { return none }
  @last_number += 1
  @trees[@last_number] = Tree { survey: Survey() }
  @last_number
}

pub fn Garden.can_remove(self, number: Int) -> Bool { @trees.has(number) and @trees.size > 1 }

pub fn Garden.remove(edit self, number: Int) {
  claim if (old @trees).size == 1 { identical(self, old self) } else { not @trees.has(number) }
  claim differs_only_in(self, old self, number) and @last_number == old @last_number

  if @can_remove(number) { _ = @trees.swap_remove(number) }
}

// A tree that has already gone, or is the only one, is `impossible` to remove.
pub type Removal = removed | changed | impossible

// `seen` is the tree as it was when the surveyor was asked.
pub fn Garden.remove_as_seen(edit self, number: Int, seen: Tree) -> ignorable Removal {
  spec is_as_seen = (old @trees).get(number) is some(tree)
    and tree.name == seen.name
    and (every it: Answer { tree.survey.answers.has(it) == seen.survey.answers.has(it) })
  claim if is_as_seen and (old @trees).size > 1 {
    not @trees.has(number)
  } else {
    identical(self, old self)
  }

  claim differs_only_in(self, old self, number) and @last_number == old @last_number
  claim (result == :changed) == ((old @trees).has(number) and not is_as_seen)
  claim (result == :removed) == (is_as_seen and (old @trees).size > 1)

  if @has_changed(number, seen) { return :changed }
  if not @can_remove(number) { return :impossible }
  @remove(number)
  :removed
}

// A tree that has gone hasn't changed, and nor has one whose answers came in another order.
pub fn Garden.has_changed(self, number: Int, seen: Tree) -> Bool {
  tree = @trees.get(number) else return false
  tree.name != seen.name or Set.of(tree.survey.answers) != Set.of(seen.survey.answers)
}

// This is Undo. Typing isn't one of its steps, so a tree keeps the name that it has now.
pub fn Garden.go_back_to(edit self, earlier: Garden) {
  claim @access == earlier.access and @last_number == earlier.last_number
  claim every number: Int {
    @trees.get(number)?.survey == earlier.trees.get(number)?.survey
  }

  claim every number, tree in @trees {
    tree.name == ((old @trees).get(number) else earlier.trees[number]).name
  }

  var restored = copy earlier
  for number, tree in @trees {
    invariant every it, kept in restored.trees {
      kept.name
        == if @trees.has(it) and not _rest.has(it) {
          @trees[it].name
        } else {
          earlier.trees[it].name
        }
    }

    restored.rename(number, tree.name)
  }

  self = restored
}

// Access and every other tree are the same in both.
pub spec fn differs_only_in(a: Garden, b: Garden, number: Int) -> Bool {
  a.access == b.access
    and (every other: Int { other == number or a.trees.get(other) == b.trees.get(other) })
}

// All is the same in both, apart from the survey that takes the answers at that tree and stop.
spec fn differs_only_at(a: Garden, b: Garden, number: Int, stop: Stop) -> Bool {
  a.last_number == b.last_number
    and a.trees.get(number)?.name == b.trees.get(number)?.name
    and if stop == :access { identical(a.trees, b.trees) } else { differs_only_in(a, b, number) }
}
