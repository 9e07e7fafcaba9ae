// What the sheet concludes: how each side of the crown is shaded, and which stamp the job gets.
import ./garden { Garden, Tree }
import ./kit { Item }
import ./loading
import ./questions { Choice, Landing, Stop }
import ./survey { Survey }

pub table Zone | label: Str {
  unsurveyed   | "Not surveyed"
  drop         | "May drop"
  guard        | "Drop on lookout's call"
  lower        | "Must be lowered"
  under_wires  | "Wires: do not cut"
}

pub fn is_under_wires(survey: Survey, side: Stop) -> Bool {
  match side {
    :north => survey.has(:overhead, :wires_north)
    :east => survey.has(:overhead, :wires_east)
    :south => survey.has(:overhead, :wires_south)
    :west => survey.has(:overhead, :wires_west)
    else => false
  }
}

fn has_landing(survey: Survey, side: Stop, landing: Landing) -> Bool {
  survey.answers.any(it => it.stop == side and it.choice.landing == landing)
}

// Wires come first, and then the strictest thing beneath. Nothing there is stricter than lowering,
// so that shows at once, while any kind of dropping waits for the side's last answer.
pub fn zone(survey: Survey, side: Stop) -> Zone {
  if is_under_wires(survey, side) { return :under_wires }
  if has_landing(survey, side, :lower) { return :lower }
  if not survey.is_done(side) { return :unsurveyed }
  if has_landing(survey, side, :guard) { :guard } else { :drop }
}

table is_too_wide(item: Item, way_in: Choice) -> Bool {
  :platform | :side_gate or :through_house => true
  :grinder  | :through_house               => true
  _         | _                            => false
}

// Whether the item is on the list and can't get to the trees.
pub fn is_stuck(garden: Garden, item: Item) -> Bool {
  garden.access.answers.any(it => is_too_wide(item, it.choice)) and loading.is_needed(garden, item)
}

pub table Stamp | title: Str      | detail: Str             | is_hold: Bool = false {
  wires         | "On hold"       | "overhead wires"        | true
  doubt         | "On hold"       | "doubt about wires"     | true
  unchecked     | "On hold"       | "wires not checked yet" | true
  stuck         | "Check access"  | "kit won't fit"
  unfinished    | "Unfinished"    | "questions still open"
  ready         | "Ready to load" | "survey complete"
}

// Until somebody has looked, the wires are in doubt too.
fn is_held(tree: Tree) -> Bool { not tree.survey.has(:overhead, :no_wires) }

pub fn held_by(garden: Garden) -> List<Int> {
  garden.numbers().filter(number => is_held(garden.trees[number]))
}

pub fn stamp(garden: Garden) -> Stamp {
  trees = garden.trees
  if trees.any((_, tree) => tree.survey.has(:overhead, :wires)) { return :wires }
  if trees.any((_, tree) => tree.survey.has(:overhead, :wires_unsure)) { return :doubt }
  if trees.any((_, tree) => is_held(tree)) { return :unchecked }
  if Item.all.any(item => is_stuck(garden, item)) { return :stuck }

  is_complete = garden.access.is_done(:access) and trees.all((_, tree) => tree.is_done())
  if is_complete { :ready } else { :unfinished }
}

// The stamp on one tree's page. A hold is on the whole job, whichever tree has the wires.
pub fn climbers_stamp(garden: Garden, number: Int) -> Stamp {
  require garden.trees.has(number)

  whole = stamp(garden)
  if whole.is_hold { whole } else { stamp(garden.only(number)) }
}
