import ./helpers { surveyed }
import ./questions { Choice }

fn items(survey: Survey) -> List<Item> { list(survey).map(line => line.item) }

expect list(Survey()) == []
expect items(surveyed([(:north, [:lawn])])) == []
expect items(surveyed([(:north, [:pavement])])) == [:barriers, :lookout]
expect items(surveyed([(:north, [:greenhouse])])) == [:lowering_rope, :tag_line, :plywood]

test "every item is called for by some choice" {
  item = each(Item.all)
  expect Choice.all.any(choice => calls_for(choice, item))
}

test "reasons follow the walk, whichever was answered first" {
  survey = surveyed([(:west, [:pond, :shed]), (:north, [:greenhouse])])
  expect reasons_for(survey, :lowering_rope).map(it => it.choice) == [:greenhouse, :shed, :pond]
}

test "clearing one side removes its kit, and keeps what another side needs" {
  before = surveyed([(:north, [:greenhouse, :heavy]), (:east, [:fence, :fence_stays, :light])])
  var after = copy before
  after.give(Answer { stop: :north, choice: :lawn })

  expect items(after) == [:lowering_rope, :pulley]
  expect difference(before, after) == Difference {
    removed: [:tag_line, :bollard, :plywood, :rope_hand],
    kept: [Line { item: :lowering_rope, reasons: [Answer { stop: :east, choice: :fence_stays }] }],
  }
}

test "an item that only swaps one reason for another isn't news" {
  changed = difference(surveyed([(:work, [:medium])]), surveyed([(:work, [:tall])]))
  expect changed == Difference { added: [:long_ropes] }
}
