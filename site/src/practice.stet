// The firm's practice, written out a second time and proved of every survey. Each rule goes both
// ways, so a row that's added to one of the firm's tables breaks a proof, as a lost row does. Don't
// build these rules from those tables, or one slip would change both.
import ./garden { Garden }
import ./kit { Item }
import ./questions { Choice, Question, Stop }
import ./survey { Answer, Survey }
import ./verdicts { climbers_stamp, is_stuck, stamp, zone }

spec fn needs_lowering(survey: Survey, side: Stop) -> Bool {
  survey.has(side, :greenhouse)
    or survey.has(side, :shed)
    or survey.has(side, :pond)
    or survey.has(side, :beds_delicate)
    or survey.has(side, :fence_stays)
    or survey.has(side, :cars_stay)
    or survey.has(side, :neighbour_not_agreed)
    or survey.has(side, :pavement_open)
    or survey.has(side, :road_busy)
}

spec fn should_ask(survey: Survey, stop: Stop, question: Question) -> Bool {
  match question {
    :work | :height => stop == :work
    :stump => survey.has(stop, :dismantle)
    :beneath => stop is :north | :east | :south | :west
    :beds => survey.has(stop, :beds)
    :fence => survey.has(stop, :fence)
    :cars => survey.has(stop, :cars)
    :neighbour => survey.has(stop, :neighbour)
    :pavement => survey.has(stop, :pavement)
    :road => survey.has(stop, :road)
    :weight | :anchor => needs_lowering(survey, stop)
    :machine => survey.has(stop, :no_anchor)
    :wires => stop == :overhead
    :wire_kind | :wire_sides => survey.has(stop, :wires)
    :way_in | :wood => stop == :access
  }
}

pub proof fn just_the_right_questions_are_asked(survey: Survey, stop: Stop, question: Question) {
  claim survey.asks(stop, question) == should_ask(survey, stop, question)
}

// A kind of pruning, a thing under the tree, a kind of wire, or a side that the wires pass.
spec fn is_one_of_several(choice: Choice) -> Bool {
  choice is :reduce | :lift | :deadwood
    or (choice.question == :beneath and choice != :lawn)
    or choice.question is :wire_kind | :wire_sides
}

// The survey's own claims take `contradicts` on trust, so this says what it means.
pub proof fn what_contradicts_an_answer(a: Answer, b: Answer) {
  claim a.contradicts(b)
    == (a != b
      and a.stop == b.stop
      and a.choice.question == b.choice.question
      and not (is_one_of_several(a.choice) and is_one_of_several(b.choice)))
}

spec fn has_people_beneath(survey: Survey, side: Stop) -> Bool {
  survey.has(side, :neighbour) or survey.has(side, :pavement) or survey.has(side, :road)
}

pub spec fn has_wires_above(survey: Survey, side: Stop) -> Bool {
  (side == :north and survey.has(:overhead, :wires_north))
    or (side == :east and survey.has(:overhead, :wires_east))
    or (side == :south and survey.has(:overhead, :wires_south))
    or (side == :west and survey.has(:overhead, :wires_west))
}

pub proof fn each_side_gets_its_shading(survey: Survey, side: Stop) {
  spec may_cut = not has_wires_above(survey, side)
  spec may_drop = may_cut and survey.is_done(side) and not needs_lowering(survey, side)
  claim (zone(survey, side) == :under_wires) == not may_cut
  claim (zone(survey, side) == :lower) == (may_cut and needs_lowering(survey, side))
  claim (zone(survey, side) == :guard) == (may_drop and has_people_beneath(survey, side))
  claim (zone(survey, side) == :drop) == (may_drop and not has_people_beneath(survey, side))
}

spec fn any_tree_has(garden: Garden, stop: Stop, choice: Choice) -> Bool {
  any _, tree in garden.trees { tree.survey.has(stop, choice) }
}

spec fn platform_is_stuck(garden: Garden) -> Bool {
  (any side: Stop { any_tree_has(garden, side, :platform) })
    and (garden.access.has(:access, :side_gate) or garden.access.has(:access, :through_house))
}

spec fn grinder_is_stuck(garden: Garden) -> Bool {
  any_tree_has(garden, :work, :grind_stump) and garden.access.has(:access, :through_house)
}

pub proof fn only_a_platform_or_a_grinder_gets_stuck(garden: Garden, item: Item) {
  claim is_stuck(garden, item) == match item {
    :platform => platform_is_stuck(garden)
    :grinder => grinder_is_stuck(garden)
    else => false
  }
}

pub proof fn each_job_gets_its_stamp(garden: Garden) {
  spec has_wires = any_tree_has(garden, :overhead, :wires)
  spec has_doubt = any_tree_has(garden, :overhead, :wires_unsure)
  spec has_looked = every _, tree in garden.trees { tree.survey.has_answered(:overhead, :wires) }
  spec has_no_wires = every _, tree in garden.trees { tree.survey.has(:overhead, :no_wires) }
  spec kit_fits = not platform_is_stuck(garden) and not grinder_is_stuck(garden)
  spec is_complete = garden.access.is_done(:access)
    and (every _, tree in garden.trees {
      every stop: Stop { stop == :access or tree.survey.is_done(stop) }
    })

  claim (stamp(garden) == :ready) == (has_no_wires and kit_fits and is_complete)
  claim (stamp(garden) == :unfinished) == (has_no_wires and kit_fits and not is_complete)
  claim (stamp(garden) == :stuck) == (has_no_wires and not kit_fits)
  claim (stamp(garden) == :wires) == has_wires
  claim (stamp(garden) == :doubt) == (has_doubt and not has_wires)
  claim (stamp(garden) == :unchecked) == not (has_wires or has_doubt or has_looked)
  claim (stamp(garden) == :ready) == (stamp(garden).title == "Ready to load")

  prove every item: Item {
    is_stuck(garden, item)
      == ((item == :platform and platform_is_stuck(garden))
        or (item == :grinder and grinder_is_stuck(garden)))
  } by {
    only_a_platform_or_a_grinder_gets_stuck(garden, item)
  }

  prove kit_fits == (every item: Item { not is_stuck(garden, item) })
  prove is_complete
    == (garden.access.is_done(:access) and (every _, tree in garden.trees { tree.is_done() }))
}

pub proof fn each_trees_page_gets_its_stamp(garden: Garden, number: Int) {
  require garden.trees.has(number)

  spec survey = garden.trees[number].survey
  spec has_no_wires = every _, tree in garden.trees { tree.survey.has(:overhead, :no_wires) }
  spec has_platform = any side: Stop { survey.has(side, :platform) }
  spec is_through_house = garden.access.has(:access, :through_house)
  spec kit_fits = not (has_platform
      and (garden.access.has(:access, :side_gate) or is_through_house))
    and not (survey.has(:work, :grind_stump) and is_through_house)
  spec is_complete = garden.access.is_done(:access)
    and (every stop: Stop { stop == :access or survey.is_done(stop) })

  spec earned = climbers_stamp(garden, number)
  claim if not has_no_wires { earned == stamp(garden) }
  claim (earned == :ready) == (has_no_wires and kit_fits and is_complete)
  claim (earned == :unfinished) == (has_no_wires and kit_fits and not is_complete)
  claim (earned == :stuck) == (has_no_wires and not kit_fits)

  each_job_gets_its_stamp(garden)
  each_job_gets_its_stamp(garden.only(number))
}
