import ./helpers { surveyed }

fn zone_with(choices: List<Choice>) -> Zone { zone(surveyed([(:east, choices)]), :east) }

expect zone_with([]) == :unsurveyed
expect zone_with([:lawn]) == :drop
expect zone_with([:fence]) == :unsurveyed
expect zone_with([:fence, :fence_lifts]) == :drop
expect zone_with([:fence, :fence_lifts, :cars]) == :unsurveyed
expect zone_with([:pavement]) == :unsurveyed
expect zone_with([:pavement, :pavement_closed]) == :guard
expect zone_with([:pavement, :pavement_closed, :pond]) == :lower

// A survey that is complete but for the north side, the wires and the way in.
fn stamp_with(north: List<Choice>, overhead: List<Choice>, way_in: Choice) -> Stamp {
  stamp(surveyed([
    (:work, [:reduce, :medium]),
    (:north, north),
    (:east, [:lawn]),
    (:south, [:lawn]),
    (:west, [:lawn]),
    (:overhead, overhead),
    (:access, [way_in, :take_all]),
  ]))
}

expect stamp(Survey()) == :unchecked
expect stamp_with([:lawn], [:no_wires], :drive) == :ready
expect stamp_with([], [:no_wires], :drive) == :unfinished
expect stamp_with([:shed, :light], [:no_wires], :drive) == :unfinished
expect stamp_with([:lawn], [], :drive) == :unchecked
expect stamp_with([:lawn], [:wires_unsure], :drive) == :doubt
expect stamp_with([:lawn], [:wires, :phone_line, :wires_west], :drive) == :wires

test "a platform needs a wide way in, and wires still come first" {
  north: List<Choice> = [:shed, :light, :no_anchor, :platform]
  expect stamp_with(north, [:no_wires], :drive) == :ready
  expect stamp_with(north, [:no_wires], :side_gate) == :stuck
  expect stamp_with(north, [:wires], :side_gate) == :wires
}
