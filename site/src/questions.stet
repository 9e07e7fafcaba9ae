// The firm's questions, the choices that each one offers, and which choice brings up which
// question.
import json { Json }

// The places where the surveyor stops to answer, in the order that she comes to them.
pub table Stop | label: Str | heading: Str {
  work         | "Work"     | "What the customer wants"
  north        | "North"    | "The north side"
  east         | "East"     | "The east side"
  south        | "South"    | "The south side"
  west         | "West"     | "The west side"
  overhead     | "Wires"    | "Now look up"
  access       | "Access"   | "Back to the truck"
  details      | "Details"  | "Whose tree is it?"
}

Stop is Json

pub const sides: List<Stop> = [:north, :east, :south, :west]

pub fn Stop.is_side(self) -> Bool { self is :north | :east | :south | :west }

// The others are visited once for the whole job.
pub fn Stop.is_at_tree(self) -> Bool { self is not :access | :details }

pub table Question | prompt: Str                    | takes_several: Bool = false {
  work             | "What work is wanted?"         | true
  stump            | "What happens to the stump?"
  height           | "How tall is the tree?"
  beneath          | "What lies beneath this side?" | true
  beds             | "Can the beds be boarded over?"
  fence            | "Can the fence come out for the day?"
  cars             | "Will the cars be moved?"
  neighbour        | "Has the neighbour agreed to wood landing there?"
  pavement         | "Can the pavement be closed while we cut?"
  road             | "How busy is the road?"
  weight           | "How heavy are the branches to be lowered?"
  anchor           | "Where is there a sound anchor for the rope?"
  machine          | "With no anchor, what will take the weight?"
  wires            | "Are there overhead wires in or near the crown?"
  wire_kind        | "What do the wires carry?"     | true
  wire_sides       | "Which sides do they pass?"    | true
  way_in           | "What is the narrowest point on the way in?"
  wood             | "What happens to the wood?"
}

// What a choice means for the wood that is cut above it.
pub type Landing = drop | guard | lower

// `label` is a choice's wording on the form, and `note` is its wording on the sheet.
pub table Choice       | question: Question | label: Str                     | note: Str                    | landing: Landing = :drop {
  reduce               | :work              | "Reduce the crown"             | "crown reduction"
  lift                 | :work              | "Lift the crown"               | "crown lift"
  deadwood             | :work              | "Take out dead wood"           | "deadwooding"
  dismantle            | :work              | "Take the tree down"           | "dismantle"

  grind_stump          | :stump             | "Grind it out"                 | "stump ground out"
  leave_stump          | :stump             | "Leave it"                     | "stump left"

  small                | :height            | "Under 6m"                     | "tree under 6m"
  medium               | :height            | "6 to 15m"                     | "tree of 6 to 15m"
  tall                 | :height            | "Over 15m"                     | "tree over 15m"

  lawn                 | :beneath           | "Open lawn"                    | "open lawn"
  greenhouse           | :beneath           | "Greenhouse"                   | "greenhouse"                 | :lower
  shed                 | :beneath           | "Shed or roof"                 | "shed or roof"               | :lower
  pond                 | :beneath           | "Pond"                         | "pond"                       | :lower
  beds                 | :beneath           | "Flower beds"                  | "flower beds"
  fence                | :beneath           | "Fence"                        | "fence"
  cars                 | :beneath           | "Parked cars"                  | "parked cars"
  neighbour            | :beneath           | "Next door"                    | "next door's garden"         | :guard
  pavement             | :beneath           | "Pavement"                     | "pavement"                   | :guard
  road                 | :beneath           | "Road"                         | "road"                       | :guard

  beds_boarded         | :beds              | "Yes, board them"              | "beds boarded over"
  beds_delicate        | :beds              | "No, too delicate"             | "beds too delicate to board" | :lower

  fence_lifts          | :fence             | "Yes, the panels lift out"     | "fence panels lift out"
  fence_stays          | :fence             | "No, it stays up"              | "fence stays up"             | :lower

  cars_moved           | :cars              | "Yes, before we arrive"        | "cars to be moved"
  cars_stay            | :cars              | "Can't count on it"            | "cars may stay"              | :lower

  neighbour_agreed     | :neighbour         | "Yes, agreed"                  | "neighbour has agreed"
  neighbour_not_agreed | :neighbour         | "No, or not asked"             | "neighbour has not agreed"   | :lower

  pavement_closed      | :pavement          | "Yes, there's a way round"     | "pavement closed"
  pavement_open        | :pavement          | "No, it stays open"            | "pavement stays open"        | :lower

  road_quiet           | :road              | "Quiet enough to hold traffic" | "quiet road"
  road_busy            | :road              | "Busy, or a bus route"         | "busy road"                  | :lower

  light                | :weight            | "One person could hold them"   | "light branches"
  heavy                | :weight            | "Too heavy to hold"            | "heavy limbs"

  own_anchor           | :anchor            | "In this tree"                 | "anchor in this tree"
  nearby_anchor        | :anchor            | "In a tree nearby"             | "anchor in a nearby tree"
  no_anchor            | :anchor            | "Nothing I'd trust"            | "no sound anchor"

  platform             | :machine           | "A platform, in small pieces"  | "cut small from a platform"
  crane                | :machine           | "A crane, from the road"       | "lifted out by crane"

  no_wires             | :wires             | "None, I've looked all round"  | "no wires seen"
  wires                | :wires             | "Yes, there are wires"         | "overhead wires"
  wires_unsure         | :wires             | "I can't be sure"              | "doubt about wires"

  power_line           | :wire_kind         | "Power"                        | "power line"
  phone_line           | :wire_kind         | "Phone or broadband"           | "phone line"
  unknown_line         | :wire_kind         | "Can't tell"                   | "unidentified line"

  wires_north          | :wire_sides        | "To the north"                 | "to the north"
  wires_east           | :wire_sides        | "To the east"                  | "to the east"
  wires_south          | :wire_sides        | "To the south"                 | "to the south"
  wires_west           | :wire_sides        | "To the west"                  | "to the west"

  drive                | :way_in            | "A drive or wide gate"         | "in by a drive or wide gate"
  side_gate            | :way_in            | "A side gate"                  | "in by a side gate"
  through_house        | :way_in            | "Through the house"            | "in through the house"

  take_all             | :wood              | "Take it all away"             | "all wood taken away"
  leave_logs           | :wood              | "Leave logs, chip the rest"    | "logs left, the rest chipped"
  leave_all            | :wood              | "Stack it all on site"         | "all wood stacked on site"
}

pub fn Question.choices(self) -> List<Choice> {
  claim every choice: Choice { result.has(choice) == (choice.question == self) }

  // A question with nothing to tick would leave a survey unfinished for good.
  claim not result.is_empty()

  Choice.all.filter(choice => choice.question == self)
}

// These questions are asked whatever else has been answered.
pub table always_asks(stop: Stop, question: Question) -> Bool {
  :work                              | :work or :height => true
  :north or :east or :south or :west | :beneath         => true
  :overhead                          | :wires           => true
  :access                            | :way_in or :wood => true
  _                                  | _                => false
}

// Any other question is asked only at a stop where some choice brings it up.
pub table brings_up(choice: Choice, question: Question) -> Bool {
  // A question always comes after its cause, so answers can't keep each other alive in a circle.
  claim if result { Int(choice.question) < Int(question) }

  :dismantle | :stump                    => true
  :beds      | :beds                     => true
  :fence     | :fence                    => true
  :cars      | :cars                     => true
  :neighbour | :neighbour                => true
  :pavement  | :pavement                 => true
  :road      | :road                     => true
  _          | :weight or :anchor        => choice.landing == :lower
  :no_anchor | :machine                  => true
  :wires     | :wire_kind or :wire_sides => true
  _          | _                         => false
}

// Lawn is only open if nothing else is there, and a tree that's coming down isn't pruned as well.
fn Choice.stands_alone(self) -> Bool { not @question.takes_several or self is :lawn | :dismantle }

// Whether two choices can't both stand at one stop.
pub fn are_rivals(a: Choice, b: Choice) -> Bool {
  a != b and a.question == b.question and (a.stands_alone() or b.stands_alone())
}
