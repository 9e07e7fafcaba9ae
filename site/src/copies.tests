import ./helpers { example_with_trees }
import ./survey { Answer }

test "a climber's copy has one tree, but the whole job's hold and numbering" {
  var job = example_with_trees(2)
  job.garden.give(2, Answer { stop: :overhead, choice: :wires_unsure })
  page = for_climber(7, job, 1)
  expect page.job.garden.numbers() == [1] and page.job.details == job.details
  expect page.stamp == :doubt and page.held_by == [2] and page.is_numbered
  expect page.name == "Climber's copy, T1" and page.reference == "No. 0007 · T1"
}
