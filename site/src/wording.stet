// The phrases that the form, the sheet and the job book share.
import ./questions { Stop }
import ./survey { Answer, Survey }

// Such as "greenhouse; heavy limbs; anchor in this tree".
pub fn summary(survey: Survey, stop: Stop) -> Text {
  survey.choices(stop).map(choice => choice.note).join("; ")
}

// Such as "greenhouse (north), pond (east, west)". A thing on several sides is named once.
pub fn reasons(answers: [Answer]) -> Text {
  var parts = List<Text>()
  for choice in Set.of(answers.map(it => it.choice)) {
    sides = answers.filter(it => it.choice == choice and it.stop.is_side()).map(it => it.stop.name)
    parts.push(if sides.is_empty() { choice.note } else { "{choice.note} ({sides.join(", ")})" })
  }

  parts.join(", ")
}

pub fn serial(number: Int) -> Text { "No. {number.zero_pad(4)}" }
