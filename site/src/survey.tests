import ./helpers { surveyed }

test "open lawn ends the questions for its side" {
  survey = surveyed([(:north, [:lawn])])
  expect survey.questions(:north) == [:beneath]
  expect survey.is_done(:north) and not survey.is_done(:east)
}

test "a greenhouse brings up lowering and an anchor, on its own side only" {
  survey = surveyed([(:north, [:greenhouse])])
  expect survey.questions(:north) == [:beneath, :weight, :anchor]
  expect survey.questions(:east) == [:beneath]
  expect not survey.is_done(:north)
}

test "a changed answer takes the whole chain that hung from it" {
  var survey = surveyed([(:north, [:fence, :fence_stays, :heavy, :no_anchor, :crane])])
  survey.give(Answer { stop: :north, choice: :fence_lifts })
  expect survey.choices(:north) == [:fence, :fence_lifts]

  // Changing it back asks afresh, and doesn't bring the old answers with it.
  survey.give(Answer { stop: :north, choice: :fence_stays })
  expect survey.choices(:north) == [:fence, :fence_stays]
}

test "an anchor stays for as long as anything on its side needs it" {
  var survey = surveyed([(:west, [:greenhouse, :own_anchor, :pond])])
  survey.withdraw(Answer { stop: :west, choice: :greenhouse })
  expect survey.choices(:west) == [:pond, :own_anchor]
  survey.withdraw(Answer { stop: :west, choice: :pond })
  expect survey == Survey()
}

test "lawn isn't open if something stands on it" {
  expect surveyed([(:east, [:lawn, :shed])]).choices(:east) == [:shed]
  expect surveyed([(:east, [:shed, :road, :light, :lawn])]).choices(:east) == [:lawn]
}

test "kinds of pruning go together, but not with taking the tree down" {
  expect surveyed([(:work, [:deadwood, :reduce])]).choices(:work) == [:reduce, :deadwood]
  expect surveyed([(:work, [:deadwood, :reduce, :dismantle])]).choices(:work) == [:dismantle]
  expect surveyed([(:work, [:dismantle, :grind_stump, :lift])]).choices(:work) == [:lift]
}

test "an answer to a question that isn't asked is ignored" {
  var survey = Survey()
  survey.give(Answer { stop: :north, choice: :own_anchor })
  survey.give(Answer { stop: :north, choice: :no_wires })
  expect survey == Survey()
}

test "an answer that is given twice is there once" {
  expect surveyed([(:south, [:pond, :pond])]).answers.size == 1
}
