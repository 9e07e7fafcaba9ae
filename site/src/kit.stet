// What the firm sends to a job, and which answers call for each thing.
import ./questions { Choice }

pub table Kind | heading: Str {
  cutting      | "Cutting and climbing"
  lowering     | "Lowering"
  protection   | "Protection"
  clearing     | "Clearing up"
  crew         | "Extra hands"
  office       | "Arrange before the day"
}

pub table Item       | kind: Kind  | label: Str                      | purpose: Str {
  saws               | :cutting    | "Saws, fuel and first-aid box"  | "for any cutting"
  pruning_tools      | :cutting    | "Handsaws and loppers"          | "for clean pruning cuts"
  felling_saw        | :cutting    | "Long-bar saw and wedges"       | "to ring down the stem"
  pole_saw           | :cutting    | "Pole saw and tripod ladder"    | "to reach from the ground"
  climbing_kit       | :cutting    | "Climbing and rescue kits"      | "to get into the crown"
  long_ropes         | :cutting    | "60m ropes and throwline"       | "to reach the top and back"
  platform           | :cutting    | "Tracked platform"              | "to keep weight off the tree"

  lowering_rope      | :lowering   | "Lowering rope and slings"      | "so nothing falls free"
  tag_line           | :lowering   | "Tag line"                      | "to swing each piece clear"
  pulley             | :lowering   | "Light pulley"                  | "to lower by hand"
  bollard            | :lowering   | "Bollard and impact block"      | "to brake the load"
  anchor_strop       | :lowering   | "Anchor strop"                  | "to hang the rigging from"
  speedline          | :lowering   | "Speedline kit"                 | "to run pieces between trees"

  plywood            | :protection | "Plywood and blankets"          | "to cover the glass"
  roof_ladder        | :protection | "Roof ladder"                   | "to clear the roof and gutters"
  pond_net           | :protection | "Pond net"                      | "to keep twigs out of the water"
  boards             | :protection | "Scaffold boards and crates"    | "to bridge the planting"
  drill              | :protection | "Drill and spare fence clips"   | "to refit the panels"
  dust_sheets        | :protection | "Dust sheets"                   | "to catch the sawdust"
  barriers           | :protection | "Barriers and footway signs"    | "to keep walkers out from under"
  cones              | :protection | "Cones and road signs"          | "to warn drivers"
  stop_go_boards     | :protection | "Stop/go boards"                | "to hold traffic for each cut"

  chipper            | :clearing   | "Chipper"                       | "for the brushwood"
  log_trolley        | :clearing   | "Log trolley"                   | "to get timber to the truck"
  maul               | :clearing   | "Splitting maul"                | "to leave logs they can lift"
  grinder            | :clearing   | "Stump grinder"                 | "to go below ground level"
  barrow             | :clearing   | "Narrow barrow"                 | "as the truck stays outside"
  floor_runners      | :clearing   | "Floor runners and bulk bags"   | "to keep the house clean"

  lookout            | :crew       | "Lookout"                       | "to stop the saw if anyone comes near"
  rope_hand          | :crew       | "Second rope hand"              | "to work the bollard"

  check_wires        | :office     | "Have the wires checked"        | "before anyone is sent"
  call_network       | :office     | "Ring the electricity network"  | "about making the line safe"
  call_phone_company | :office     | "Ring the phone company"        | "about moving the line"
  check_buried       | :office     | "Check for buried services"     | "before the grinder goes in"
  remind_cars        | :office     | "Ring the customer"             | "the evening before"
  tell_neighbour     | :office     | "Give next door the date"       | "so they keep indoors"
  footway_permit     | :office     | "Ask the council for a closure" | "to send walkers round"
  traffic_firm       | :office     | "Book traffic management"       | "for lights and the permit"
  book_crane         | :office     | "Book the crane"                | "with its lift plan"
}

pub fn calls_for(choice: Choice, item: Item) -> Bool {
  match item {
    :saws => choice.question == :work
    :pruning_tools => choice is :reduce | :lift | :deadwood
    :felling_saw => choice is :dismantle
    :pole_saw => choice is :small | :lift
    :climbing_kit => choice is :medium | :tall | :nearby_anchor
    :long_ropes => choice is :tall
    :platform => choice is :platform

    :lowering_rope => choice.landing == :lower
    :tag_line => choice is :greenhouse | :shed | :pond
    :pulley => choice is :light
    :bollard | :rope_hand => choice is :heavy
    :anchor_strop => choice is :own_anchor | :nearby_anchor
    :speedline => choice is :nearby_anchor

    :plywood => choice is :greenhouse
    :roof_ladder => choice is :shed
    :pond_net => choice is :pond
    :boards => choice is :beds_boarded
    :drill => choice is :fence_lifts
    :dust_sheets => choice is :beds_delicate | :cars_stay
    :barriers => choice is :pavement
    :cones => choice is :road | :crane
    :stop_go_boards => choice is :road_quiet

    :chipper => choice is :take_all | :leave_logs
    :log_trolley => choice is :take_all
    :maul => choice is :leave_logs | :leave_all
    :grinder | :check_buried => choice is :grind_stump
    :barrow => choice is :side_gate
    :floor_runners => choice is :through_house

    :lookout => choice.landing == :guard

    :check_wires => choice is :wires | :wires_unsure
    :call_network => choice is :power_line | :unknown_line
    :call_phone_company => choice is :phone_line
    :remind_cars => choice is :cars_moved
    :tell_neighbour => choice is :neighbour
    :footway_permit => choice is :pavement_closed
    :traffic_firm => choice is :road_busy | :crane
    :book_crane => choice is :crane
  }
}
