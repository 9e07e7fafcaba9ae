import ./helpers { one_tree, surveyed }
import ./survey { Answer }

fn zone_with(choices: List<Choice>) -> Zone { zone(surveyed([(:east, choices)]), :east) }

expect zone_with([]) == :unsurveyed
expect zone_with([:lawn]) == :drop
expect zone_with([:fence]) == :unsurveyed
expect zone_with([:fence, :fence_lifts]) == :drop
expect zone_with([:fence, :fence_lifts, :cars]) == :unsurveyed
expect zone_with([:pavement]) == :unsurveyed
expect zone_with([:pavement, :pavement_closed]) == :guard
expect zone_with([:pavement, :pavement_closed, :pond]) == :lower

// A survey that is complete but for the north side, the wires and the way in.
fn stamp_with(north: List<Choice>, overhead: List<Choice>, way_in: Choice) -> Stamp {
  stamp(one_tree([
    (:work, [:reduce, :medium]),
    (:north, north),
    (:east, [:lawn]),
    (:south, [:lawn]),
    (:west, [:lawn]),
    (:overhead, overhead),
    (:access, [way_in, :take_all]),
  ]))
}

expect stamp(Garden()) == :unchecked
expect stamp_with([:lawn], [:no_wires], :drive) == :ready
expect stamp_with([], [:no_wires], :drive) == :unfinished
expect stamp_with([:shed, :light], [:no_wires], :drive) == :unfinished
expect stamp_with([:lawn], [], :drive) == :unchecked
expect stamp_with([:lawn], [:wires_unsure], :drive) == :doubt
expect stamp_with([:lawn], [:wires, :phone_line, :wires_west], :drive) == :wires

test "a platform needs a wide way in, and wires still come first" {
  north: List<Choice> = [:shed, :light, :no_anchor, :platform]
  expect stamp_with(north, [:no_wires], :drive) == :ready
  expect stamp_with(north, [:no_wires], :side_gate) == :stuck
  expect stamp_with(north, [:wires], :side_gate) == :wires
}

// Answers for a tree so that it would earn the stamp by itself, behind a side gate.
fn earn(edit garden: Garden, number: Int, wanted: Stamp) {
  var stops: List<(Stop, List<Choice>)> = [(:work, [:reduce, :medium])]
  for side in questions.sides { stops.push((side, [:lawn])) }
  if not wanted.is_hold { stops.push((:overhead, [:no_wires])) }
  match wanted {
    :wires => stops.push((:overhead, [:wires]))
    :doubt => stops.push((:overhead, [:wires_unsure]))
    :stuck => stops.push((:north, [:shed, :no_anchor, :platform]))
    :unfinished => stops.push((:north, [:shed]))
    :unchecked | :ready => {}
  }

  for (stop, choices) in stops {
    for choice in choices { garden.give(number, Answer { stop, choice }) }
  }
}

test "a job gets the first stamp that any of its trees earns, whichever tree that is" {
  order: List<Stamp> = [:wires, :doubt, :unchecked, :stuck, :unfinished, :ready]
  earned = [each(Stamp.all), each(Stamp.all), each(Stamp.all)]
  var garden = one_tree([(:access, [:side_gate, :take_all])])
  for number in 2..=3 { expect garden.add() == number }
  for i, wanted in earned { earn(edit garden, i + 1, wanted) }

  expect stamp(garden) == order.first_where(it => earned.has(it))
  expect held_by(garden) == [1, 2, 3].filter(number => earned[number - 1].is_hold)
}

test "a tree's page has its own stamp, unless any tree holds the job" {
  earned = [each(Stamp.all), each(Stamp.all)]
  var garden = one_tree([(:access, [:side_gate, :take_all])])
  expect garden.add() == 2
  for i, wanted in earned { earn(edit garden, i + 1, wanted) }

  hold = [Stamp.wires, :doubt, :unchecked].first_where(it => earned.has(it))
  for i, own in earned { expect climbers_stamp(garden, i + 1) == (hold else own) }
}
