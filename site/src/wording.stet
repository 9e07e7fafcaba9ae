// The phrases that the form, the sheet and the job book share.
import ./garden { Garden }
import ./loading { Reason }
import ./questions { Stop }
import ./survey { Answer, Survey }

// Such as "greenhouse; heavy limbs; anchor in this tree".
pub fn summary(survey: Survey, stop: Stop) -> Text {
  survey.choices(stop).map(choice => choice.note).join("; ")
}

// A job whose only tree is T1 has no need to name it.
pub fn is_numbered(garden: Garden) -> Bool { garden.trees.size > 1 or not garden.trees.has(1) }

pub fn tag(tree_number: Int) -> Text { "T{tree_number}" }

pub fn tags(tree_numbers: [Int]) -> Text { tree_numbers.map(tag).join(", ") }

const no_break_space = "\u{a0}"

// Such as "T1 greenhouse (north); T2 pond (west)". A line can't end on a tree's number.
pub fn reasons(given: [Reason], is_numbered: Bool) -> Text {
  var groups = List<Text>()
  for tree_number in Set.of(given.map(it => it.tree_number)) {
    words = notes(given.filter(it => it.tree_number == tree_number).map(it => it.answer))
    label = if is_numbered and tree_number is some(number) {
      tag(number) + no_break_space
    } else {
      ""
    }

    groups.push(label + words)
  }

  groups.join("; ")
}

// Such as "greenhouse (north), pond (east, west)". A thing on several sides is named once.
fn notes(answers: [Answer]) -> Text {
  var parts = List<Text>()
  for choice in Set.of(answers.map(it => it.choice)) {
    sides = answers.filter(it => it.choice == choice and it.stop.is_side()).map(it => it.stop.name)
    parts.push(if sides.is_empty() { choice.note } else { "{choice.note} ({sides.join(", ")})" })
  }

  parts.join(", ")
}

pub fn serial(job_number: Int) -> Text { "No. {job_number.zero_pad(4)}" }

// This is well under a side of paper, even in landscape.
const max_blank_lines = 20

// Shortens any gap in the notes that could print as a side with nothing on it.
pub fn without_long_gaps(text: Str) -> Text {
  var kept = List<Text>(), gap = 0
  for line in text.trim().lines() {
    gap = if line.is_blank() { gap + 1 } else { 0 }
    if gap <= max_blank_lines { kept.push(line) }
  }

  kept.join("\n")
}

expect without_long_gaps("\nDog\n\nGate\nWasps\n") == "Dog\n\nGate\nWasps"
expect without_long_gaps("Dog{"\n".repeat(99)}Gate") == "Dog{"\n".repeat(21)}Gate"
