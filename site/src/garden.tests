import ./helpers { surveyed }

const pond = Answer { stop: :west, choice: :pond }
const gate = Answer { stop: :access, choice: :side_gate }

test "one survey is shared out between T1 and Access" {
  garden = Garden.of_one_tree("Oak", surveyed([(:west, [:pond]), (:access, [:side_gate])]))
  expect garden.numbers() == [1] and garden.trees[1].name == "Oak"
  expect garden.trees[1].survey.answers == [pond] and garden.access.answers == [gate]
}

test "an answer goes to its own tree, but Access is the same from every tree" {
  var garden = Garden()
  expect garden.add() == 2
  for answer in [pond, gate] { garden.give(2, answer) }
  expect garden.survey_at(1, :west).answers == [] and garden.survey_at(2, :west).answers == [pond]
  expect garden.survey_at(1, :access).answers == [gate]

  for answer in [pond, gate] { garden.withdraw(1, answer) }
  expect garden.survey_at(2, :west).answers == [pond] and garden.access.answers == []
}

test "a garden has one to twelve trees, and doesn't use a number twice" {
  var garden = Garden()
  for number in 2..=12 { expect garden.add() == number }
  expect garden.add() is none

  for number in [1, 12] { garden.remove(number) }
  expect garden.add() == 13
  expect garden.numbers() == [2, 3, 4, 5, 6, 7, 8, 9, 10, 11, 13]

  for number in 1..=13 { garden.remove(number) }
  expect garden.numbers() == [13]
}

test "work on a tree that has gone lands on no other" {
  var garden = Garden()
  garden.give(2, pond)
  garden.rename(2, "Apple")
  garden.remove(2)
  expect garden == Garden()
}

test "a tree taken by itself keeps its number, its answers and the way in" {
  var garden = Garden()
  for number in 2..=3 { expect garden.add() == number }
  for answer in [pond, gate] { garden.give(2, answer) }
  alone = garden.only(2)
  expect alone.numbers() == [2]
  expect alone.trees[2].survey.answers == [pond] and alone.access.answers == [gate]
}

test "going back frees an added number, and keeps a name that was typed since" {
  var garden = Garden()
  expect garden.add() == 2
  garden.give(1, pond)
  garden.rename(1, "Oak")
  garden.go_back_to(Garden())
  expect garden == Garden.of_one_tree("Oak", Survey())
  expect garden.add() == 2
}
