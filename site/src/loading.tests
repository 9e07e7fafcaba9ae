import ./helpers { one_tree }
import ./questions { Choice }
import ./wording

fn items(garden: Garden) -> List<Item> { list(garden).map(line => line.item) }

expect list(Garden()) == []
expect items(one_tree([(:north, [:lawn])])) == []
expect items(one_tree([(:north, [:pavement])])) == [:barriers, :lookout]
expect items(one_tree([(:north, [:greenhouse])])) == [:lowering_rope, :tag_line, :plywood]

test "every item is called for by some choice" {
  item = each(Item.all)
  expect Choice.all.any(choice => calls_for(choice, item))
}

test "reasons follow the walk, whichever was answered first" {
  garden = one_tree([(:west, [:pond, :shed]), (:north, [:greenhouse])])
  expect reasons_for(garden, :lowering_rope).map(it => it.answer.choice)
    == [:greenhouse, :shed, :pond]
}

test "clearing one side removes its kit, and keeps what another side needs" {
  before = one_tree([(:north, [:greenhouse, :heavy]), (:east, [:fence, :fence_stays, :light])])
  var after = copy before
  after.give(1, Answer { stop: :north, choice: :lawn })

  fence = Reason { tree_number: 1, answer: Answer { stop: :east, choice: :fence_stays } }
  expect items(after) == [:lowering_rope, :pulley]
  expect difference(before, after) == Difference {
    removed: [:tag_line, :bollard, :plywood, :rope_hand],
    kept: [Kept { item: :lowering_rope, reasons: [fence], tree_numbers: [1] }],
  }
}

test "an item that only swaps one reason for another isn't news" {
  changed = difference(one_tree([(:work, [:medium])]), one_tree([(:work, [:tall])]))
  expect changed == Difference { added: [:long_ropes] }
}

test "an item's reasons are grouped by tree, in number order, and Access names no tree" {
  var garden = one_tree([(:access, [:side_gate])])
  for number in 2..=10 { expect garden.add() == number }
  garden.remove(1)
  garden.give(10, Answer { stop: :north, choice: :pond })
  garden.give(2, Answer { stop: :west, choice: :pond })
  garden.give(2, Answer { stop: :east, choice: :shed })
  expect items(garden) == [:lowering_rope, :tag_line, :roof_ladder, :pond_net, :barrow]
  expect wording.reasons(reasons_for(garden, :tag_line), true)
    == "T2\u{a0}shed or roof (east), pond (west); T10\u{a0}pond (north)"
  expect wording.reasons(reasons_for(garden, :barrow), true) == "in by a side gate"
}

test "a tree that swaps one anchor for another is still among those that need the strop" {
  var before = one_tree([(:north, [:pond, :own_anchor])])
  expect before.add() == 2
  for choice in [Choice.shed, :own_anchor] { before.give(2, Answer { stop: :east, choice }) }
  var after = copy before
  after.give(1, Answer { stop: :north, choice: :nearby_anchor })
  expect difference(before, after).kept.map(it => (it.item, it.tree_numbers))
    == [(:anchor_strop, [1, 2])]
}
