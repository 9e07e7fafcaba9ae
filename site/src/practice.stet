// The firm's practice, written out a second time and proved of every survey. Each rule goes both
// ways, so a row that's added to one of the firm's tables breaks a proof, as a lost row does. Don't
// build these rules from those tables, or one slip would change both.
import ./questions { Choice, Question, Stop }
import ./survey { Answer, Survey }

spec fn needs_lowering(survey: Survey, side: Stop) -> Bool {
  survey.has(side, :greenhouse)
    or survey.has(side, :shed)
    or survey.has(side, :pond)
    or survey.has(side, :beds_delicate)
    or survey.has(side, :fence_stays)
    or survey.has(side, :cars_stay)
    or survey.has(side, :neighbour_not_agreed)
    or survey.has(side, :pavement_open)
    or survey.has(side, :road_busy)
}

spec fn should_ask(survey: Survey, stop: Stop, question: Question) -> Bool {
  match question {
    :work | :height => stop == :work
    :stump => survey.has(stop, :dismantle)
    :beneath => stop is :north | :east | :south | :west
    :beds => survey.has(stop, :beds)
    :fence => survey.has(stop, :fence)
    :cars => survey.has(stop, :cars)
    :neighbour => survey.has(stop, :neighbour)
    :pavement => survey.has(stop, :pavement)
    :road => survey.has(stop, :road)
    :weight | :anchor => needs_lowering(survey, stop)
    :machine => survey.has(stop, :no_anchor)
    :wires => stop == :overhead
    :wire_kind | :wire_sides => survey.has(stop, :wires)
    :way_in | :wood => stop == :access
  }
}

pub proof fn just_the_right_questions_are_asked(survey: Survey, stop: Stop, question: Question) {
  claim survey.asks(stop, question) == should_ask(survey, stop, question)
}

// A kind of pruning, a thing under the tree, or a side that the wires pass.
spec fn is_one_of_several(choice: Choice) -> Bool {
  choice is :reduce | :lift | :deadwood
    or (choice.question == :beneath and choice != :lawn)
    or choice.question == :wire_sides
}

// The survey's own claims take `contradicts` on trust, so this says what it means.
pub proof fn what_contradicts_an_answer(a: Answer, b: Answer) {
  claim a.contradicts(b)
    == (a != b
      and a.stop == b.stop
      and a.choice.question == b.choice.question
      and not (is_one_of_several(a.choice) and is_one_of_several(b.choice)))
}
