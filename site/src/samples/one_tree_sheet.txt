Rook & Rowan Tree surgeons Job sheet Crew copy No. 0002 Customer Mrs Achebe (example) Site 4 Mill
Lane, Nether Coombe Tree Copper beech on the corner Surveyed Mar 1, 2027 Price £980 + VAT Work crown
reduction; tree over 15m On hold overhead wires On hold for further checks. Nobody climbs or cuts
until the wires have been checked. Where the branches land LOWER N LOWER E LOOKOUT S WIRES W North
Must be lowered greenhouse; heavy limbs; anchor in this tree East Must be lowered fence; fence stays
up; light branches; anchor in this tree South Drop on lookout's call pavement; pavement closed West
Wires: do not cut open lawn Wires overhead wires; power line; phone line; to the west Access in by a
side gate; logs left, the rest chipped Notes Find the tortoise before starting. Loading list Cutting
and climbing Saws, fuel and first-aid box for any cutting: crown reduction Handsaws and loppers for
clean pruning cuts: crown reduction Climbing and rescue kits to get into the crown: tree over 15m
60m ropes and throwline to reach the top and back: tree over 15m Lowering Lowering rope and slings
so nothing falls free: greenhouse (north), fence stays up (east) Tag line to swing each piece clear:
greenhouse (north) Light pulley to lower by hand: light branches (east) Bollard and impact block to
brake the load: heavy limbs (north) Anchor strop to hang the rigging from: anchor in this tree
(north, east) Protection Plywood and blankets to cover the glass: greenhouse (north) Barriers and
footway signs to keep walkers out from under: pavement (south) Clearing up Chipper for the
brushwood: logs left, the rest chipped Splitting maul to leave logs they can lift: logs left, the
rest chipped Narrow barrow as the truck stays outside: in by a side gate Extra hands Lookout to stop
the saw if anyone comes near: pavement (south) Second rope hand to work the bollard: heavy limbs
(north) Arrange before the day Have the wires checked before anyone is sent: overhead wires Ring the
electricity network about making the line safe: power line Ring the phone company about moving the
line: phone line Ask the council for a closure to send walkers round: pavement closed (south) These
questions and this kit are Rook & Rowan's own practice, and not an industry standard. The crew still
makes its own risk assessment on the day. No. 0002 · On hold: overhead wires
