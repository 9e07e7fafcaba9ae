// The page's promises, and the harm that a sheet must never do, by subject. They're proved for
// every survey that can exist. They name the greenhouse, the rope and the wires outright, so that a
// slip in one of the firm's tables breaks a proof.
import ./garden { Garden, Tree }
import ./kit { Item, calls_for }
import ./loading { Reason, needs }
import ./practice { has_wires_above }
import ./questions { Choice, Question, Stop }
import ./survey { Answer, Survey, after_giving, after_withdrawing }
import ./verdicts { climbers_stamp, stamp, zone }

// Each side's questions and shading.

pub proof fn lawn_ends_the_questions(survey: Survey, side: Stop) {
  require survey.has(side, :lawn)
  claim every question: Question { survey.asks(side, question) == (question == :beneath) }
  claim zone(survey, side) == :drop or has_wires_above(survey, side)
}

pub proof fn a_greenhouse_brings_up_lowering(survey: Survey, side: Stop) {
  require survey.has(side, :greenhouse)
  claim survey.asks(side, :weight) and survey.asks(side, :anchor)
  claim zone(survey, side) == :lower or has_wires_above(survey, side)
}

pub proof fn a_pavement_brings_barriers_and_a_lookout(survey: Survey, side: Stop) {
  require survey.has(side, :pavement)
  claim needs(survey, :barriers) and needs(survey, :lookout)
}

pub proof fn an_unanswered_side_is_never_clear(survey: Survey, side: Stop, question: Question) {
  require side.is_side()
  claim if survey.answers.all(it => it.stop != side) {
    zone(survey, side) is :unsurveyed | :under_wires
  }

  claim if survey.asks(side, question) and not survey.has_answered(side, question) {
    zone(survey, side) is :unsurveyed | :lower | :under_wires
  }
}

pub proof fn nothing_is_dropped_on_glass_or_people(survey: Survey, side: Stop, choice: Choice) {
  require survey.has(side, choice)
  claim if choice is :greenhouse | :shed | :pond | :beds_delicate | :fence_stays | :cars_stay
      | :neighbour_not_agreed | :pavement_open | :road_busy {
    zone(survey, side) is :lower | :under_wires and needs(survey, :lowering_rope)
  }

  claim if choice is :pavement | :road | :neighbour {
    zone(survey, side) != :drop and needs(survey, :lookout)
  }
}

pub proof fn wood_only_drops_once_the_way_is_cleared(survey: Survey, side: Stop) {
  require zone(survey, side) is :drop | :guard
  claim if survey.has(side, :beds) { survey.has(side, :beds_boarded) }
  claim if survey.has(side, :fence) { survey.has(side, :fence_lifts) }
  claim if survey.has(side, :cars) { survey.has(side, :cars_moved) }
  claim if survey.has(side, :neighbour) { survey.has(side, :neighbour_agreed) }
  claim if survey.has(side, :pavement) { survey.has(side, :pavement_closed) }
  claim if survey.has(side, :road) { survey.has(side, :road_quiet) }
}

// Wires, and the hold.

// Only a plain "no wires" at every tree lifts the hold.
pub proof fn wires_or_doubt_hold_the_job(garden: Garden, number: Int, stop: Stop) {
  require garden.trees.has(number)

  spec survey = garden.trees[number].survey
  claim if survey.has(stop, :wires) or survey.has(stop, :wires_unsure) { stamp(garden).is_hold }
  claim if not survey.has_answered(:overhead, :wires) { stamp(garden).is_hold }
  claim stamp(garden).is_hold
    == (any _, tree in garden.trees { not tree.survey.has(:overhead, :no_wires) })
  claim stamp(garden).is_hold == (stamp(garden).title == "On hold")
}

pub proof fn the_hold_names_each_tree_that_may_have_wires(garden: Garden, number: Int) {
  claim verdicts.held_by(garden).has(number)
    == (garden.trees.get(number) is some(tree) and not tree.survey.has(:overhead, :no_wires))
}

pub proof fn nothing_is_cut_under_wires(survey: Survey, side: Stop) {
  claim if has_wires_above(survey, side) { zone(survey, side) is not :drop | :guard | :lower }
  claim has_wires_above(survey, side) == (zone(survey, side).label == "Wires: do not cut")
}

pub proof fn no_kind_of_wire_is_forgotten(before: Survey, kind: Choice, other: Answer) {
  require before.has(:overhead, :wires) and kind is :power_line | :phone_line | :unknown_line

  spec line = Answer { stop: :overhead, choice: kind }
  spec was_given = before.answers.has(other)
  claim after_giving(before, line).answers.has(other) == (was_given or other == line)
  claim after_withdrawing(before, line).answers.has(other) == (was_given and other != line)
}

pub proof fn whoever_owns_a_line_is_rung(survey: Survey) {
  spec may_be_power = survey.has(:overhead, :power_line) or survey.has(:overhead, :unknown_line)
  claim if may_be_power { needs(survey, :call_network) }
  claim if survey.has(:overhead, :phone_line) { needs(survey, :call_phone_company) }
}

// The loading list, and the note of a change to it.

// This carries what's promised here of one tree's kit over to the job's list.
pub proof fn the_list_has_what_any_tree_needs(garden: Garden, item: Item) {
  claim loading.list(garden).any(line => line.item == item)
    == (needs(garden.access, item) or (any _, tree in garden.trees { needs(tree.survey, item) }))
}

pub proof fn the_crew_can_do_what_the_plan_says(survey: Survey, side: Stop) {
  claim if zone(survey, side) == :lower { needs(survey, :lowering_rope) }
  claim if zone(survey, side) == :guard { needs(survey, :lookout) }
}

// These go by the list, so they cover any answer that comes to call for the same kit.
pub proof fn no_kit_goes_without_what_it_takes_to_use_it(survey: Survey) {
  claim if needs(survey, :speedline) or needs(survey, :long_ropes) { needs(survey, :climbing_kit) }
  claim if needs(survey, :book_crane) { needs(survey, :traffic_firm) }
  claim if needs(survey, :traffic_firm) or needs(survey, :stop_go_boards) { needs(survey, :cones) }
}

pub proof fn an_anchor_tree_is_climbed_and_drivers_are_warned(survey: Survey, side: Stop) {
  claim if survey.has(side, :nearby_anchor) { needs(survey, :climbing_kit) }
  claim if survey.has(side, :road) or survey.has(side, :crane) { needs(survey, :cones) }
  claim if survey.has(side, :road_busy) or survey.has(side, :crane) { needs(survey, :traffic_firm) }
}

pub proof fn a_change_keeps_what_another_side_needs(
  before: Survey,
  changed: Answer,
  other: Answer,
  item: Item,
) {
  require before.answers.has(other) and other.stop != changed.stop
  claim if calls_for(other.choice, item) {
    needs(after_giving(before, changed), item) and needs(after_withdrawing(before, changed), item)
  }
}

// A surveyor who only reads the notes has the same list in her head as the crew has on paper.
pub proof fn the_note_of_a_change_never_misleads(before: Garden, after: Garden, item: Item) {
  spec note = loading.difference(before, after)
  spec was_listed = loading.list(before).any(line => line.item == item)
  spec is_listed = loading.list(after).any(line => line.item == item)
  claim is_listed == (note.added.has(item) or (was_listed and not note.removed.has(item)))
  claim if note.kept.any(line => line.item == item) { was_listed and is_listed }
}

// A job that's ready to load.

pub proof fn a_ready_job_has_no_surprises(garden: Garden, number: Int, side: Stop) {
  require stamp(garden) == :ready and garden.trees.has(number)

  spec survey = garden.trees[number].survey
  claim garden.survey_at(number, side).is_done(side) and needs(survey, :saws)
  claim if zone(survey, side) == :lower {
    needs(survey, :anchor_strop) or needs(survey, :platform) or needs(survey, :book_crane)
  }

  claim if needs(survey, :platform) { garden.access.has(:access, :drive) }
  claim if needs(survey, :grinder) { not garden.access.has(:access, :through_house) }

  prove garden.access.is_done(:access)
  prove garden.access.has_answered(:access, :way_in)
  prove not verdicts.is_stuck(garden, :platform)
  prove not verdicts.is_stuck(garden, :grinder)
  prove side == :access or survey.is_done(side)
  lowering_has_something_to_hang_from(survey, side)
}

proof fn lowering_has_something_to_hang_from(survey: Survey, side: Stop) {
  claim if survey.is_done(side) and zone(survey, side) == :lower {
    needs(survey, :anchor_strop) or needs(survey, :platform) or needs(survey, :book_crane)
  }
}

// Several trees.

pub type TreeChange = give(Answer) | withdraw(Answer) | rename(Text) | add | remove

fn after_change(before: Garden, number: Int, change: TreeChange) -> Garden {
  var after = before
  match change {
    :give(answer) => after.give(number, answer)
    :withdraw(answer) => after.withdraw(number, answer)
    :rename(name) => after.rename(number, name)
    :add => _ = after.add()
    :remove => after.remove(number)
  }

  after
}

// A tree's shading is worked out from its own survey alone, so that stays too.
pub proof fn work_on_one_tree_spares_the_others(
  before: Garden,
  number: Int,
  change: TreeChange,
  other: Int,
  item: Item,
) {
  require before.trees.has(other) and other != number

  spec after = after_change(before, number, change)
  claim after.trees.get(other) == before.trees[other]
  claim if needs(before.trees[other].survey, item) {
    loading.list(after).any(line => line.item == item)
  }
}

pub proof fn a_yes_never_takes_away_wires_that_she_had_not_seen(
  garden: Garden,
  number: Int,
  seen: Tree,
) {
  require garden.trees.has(number) and garden.trees[number].survey.has(:overhead, :wires)
  claim seen.survey.has(:overhead, :wires) or stamp(after_yes(garden, number, seen)).is_hold
}

fn after_yes(before: Garden, number: Int, seen: Tree) -> Garden {
  var after = before
  after.remove_as_seen(number, seen)
  after
}

// A climber's copy.

pub proof fn a_trees_page_lists_just_what_it_and_access_need(
  garden: Garden,
  number: Int,
  item: Item,
  reason: Reason,
) {
  require garden.trees.has(number)

  spec survey = garden.trees[number].survey
  spec page = garden.only(number)
  claim loading.list(page).any(line => line.item == item)
    == (needs(survey, item) or needs(garden.access, item))

  spec is_its_own = (reason.tree_number == number and survey.answers.has(reason.answer))
    or (reason.tree_number is none and garden.access.answers.has(reason.answer))
  claim every line in loading.list(page) {
    line.reasons.has(reason) == (is_its_own and calls_for(reason.answer.choice, line.item))
  }
}

// `other` is any tree on the job, and may be the climber's own.
pub proof fn no_climber_is_sent_to_a_job_that_may_have_wires(
  garden: Garden,
  number: Int,
  other: Int,
) {
  require garden.trees.has(number) and garden.trees.has(other)
  claim if not garden.trees[other].survey.has(:overhead, :no_wires) {
    climbers_stamp(garden, number).title == "On hold"
  }
}
