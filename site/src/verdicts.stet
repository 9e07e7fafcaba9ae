// What the sheet concludes: how each side of the crown is shaded, and which stamp the job gets.
import ./kit { Item }
import ./loading
import ./questions { Choice, Landing, Stop }
import ./survey { Survey }

pub table Zone | label: Str {
  unsurveyed   | "Not surveyed"
  drop         | "May drop"
  guard        | "Drop on lookout's call"
  lower        | "Must be lowered"
  under_wires  | "Wires: do not cut"
}

pub fn is_under_wires(survey: Survey, side: Stop) -> Bool {
  match side {
    :north => survey.has(:overhead, :wires_north)
    :east => survey.has(:overhead, :wires_east)
    :south => survey.has(:overhead, :wires_south)
    :west => survey.has(:overhead, :wires_west)
    else => false
  }
}

fn has_landing(survey: Survey, side: Stop, landing: Landing) -> Bool {
  survey.answers.any(it => it.stop == side and it.choice.landing == landing)
}

// Wires come first, and then the strictest thing beneath. Nothing there is stricter than lowering,
// so that shows at once, while any kind of dropping waits for the side's last answer.
pub fn zone(survey: Survey, side: Stop) -> Zone {
  if is_under_wires(survey, side) { return :under_wires }
  if has_landing(survey, side, :lower) { return :lower }
  if not survey.is_done(side) { return :unsurveyed }
  if has_landing(survey, side, :guard) { :guard } else { :drop }
}

table is_too_wide(item: Item, way_in: Choice) -> Bool {
  :platform | :side_gate or :through_house => true
  :grinder  | :through_house               => true
  _         | _                            => false
}

// Whether the item is on the list and can't get to the tree.
pub fn is_stuck(survey: Survey, item: Item) -> Bool {
  loading.needs(survey, item) and survey.answers.any(it => is_too_wide(item, it.choice))
}

pub table Stamp | title: Str      | detail: Str             | is_hold: Bool = false {
  wires         | "On hold"       | "overhead wires"        | true
  doubt         | "On hold"       | "doubt about wires"     | true
  unchecked     | "On hold"       | "wires not checked yet" | true
  stuck         | "Check access"  | "kit won't fit"
  unfinished    | "Unfinished"    | "questions still open"
  ready         | "Ready to load" | "survey complete"
}

pub fn stamp(survey: Survey) -> Stamp {
  if survey.has(:overhead, :wires) { return :wires }
  if survey.has(:overhead, :wires_unsure) { return :doubt }

  // Until somebody has looked, the wires are in doubt too.
  if not survey.has(:overhead, :no_wires) { return :unchecked }
  if Item.all.any(item => is_stuck(survey, item)) { return :stuck }
  if Stop.all.all(stop => survey.is_done(stop)) { :ready } else { :unfinished }
}
