// The firm's practice, written out again from the other end: by answer, and not by item.
table expected_kit(choice: Choice) -> List<Item> {
  :reduce or :deadwood         => [:saws, :pruning_tools]
  :lift                        => [:saws, :pruning_tools, :pole_saw]
  :dismantle                   => [:saws, :felling_saw]
  :grind_stump                 => [:grinder, :check_buried]
  :small                       => [:pole_saw]
  :medium                      => [:climbing_kit]
  :tall                        => [:climbing_kit, :long_ropes]
  :greenhouse                  => [:lowering_rope, :tag_line, :plywood]
  :shed                        => [:lowering_rope, :tag_line, :roof_ladder]
  :pond                        => [:lowering_rope, :tag_line, :pond_net]
  :neighbour                   => [:lookout, :tell_neighbour]
  :pavement                    => [:barriers, :lookout]
  :road                        => [:cones, :lookout]
  :beds_boarded                => [:boards]
  :beds_delicate or :cars_stay => [:lowering_rope, :dust_sheets]
  :fence_lifts                 => [:drill]
  :fence_stays or :neighbour_not_agreed or :pavement_open => [:lowering_rope]
  :cars_moved                  => [:remind_cars]
  :pavement_closed             => [:footway_permit]
  :road_quiet                  => [:stop_go_boards]
  :road_busy                   => [:lowering_rope, :traffic_firm]
  :light                       => [:pulley]
  :heavy                       => [:bollard, :rope_hand]
  :own_anchor                  => [:anchor_strop]
  :nearby_anchor               => [:climbing_kit, :anchor_strop, :speedline]
  :platform                    => [:platform]
  :crane                       => [:cones, :traffic_firm, :book_crane]
  :wires or :wires_unsure      => [:check_wires]
  :power_line or :unknown_line => [:call_network]
  :phone_line                  => [:call_phone_company]
  :side_gate                   => [:barrow]
  :through_house               => [:floor_runners]
  :take_all                    => [:chipper, :log_trolley]
  :leave_logs                  => [:chipper, :maul]
  :leave_all                   => [:maul]
  else                         => []
}

test "each answer calls for its own kit and nothing else" {
  choice = each(Choice.all)
  expect Item.all.filter(item => calls_for(choice, item)) == expected_kit(choice)
}
