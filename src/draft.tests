import ./crops { Crops }
import ./request { Demand }
import ./samples { Almanac, beans, corn, lot, planned, planted }

with Crops = Almanac {}

test "a draft starts from what's planted, and its copies go their own way" {
  parent = Draft.new(Request {
    weeks: 4,
    bed_feet: [10, 10],
    planted: [planned(beans, (0, 3), (-4, -1, 2)), planted(corn, (3, 9), (-4, 2, 3))],
    demands: [Demand { crop: beans, weekly: [5, 9, 9, 9] }],
  })

  sown = planned(beans, (0, 4), (0, 3, 5), bed: 1)
  var child = copy parent
  child.add(sown, 0, version: 1)

  expect parent.supplies[0].unmet == [0, 3, 9, 9] and parent.new_plantings().is_empty()
  expect child.supplies[0].unmet == [0, 3, 9, 1] and child.new_plantings() == [sown]
  expect parent.versions == [0, 0] and child.versions == [0, 1]
}

test "a draft counts the opening store, and what keeps from each planting" {
  demand = Demand {
    crop: beans,
    weekly: List.filled(7, 5),
    keep_weeks: 1,
    opening_store: [lot(12, 9)],
  }

  var draft = Draft.new(Request { weeks: 7, bed_feet: [10], demands: [demand] })
  expect draft.supplies[0].unmet == [0, 0, 3, 5, 5, 5, 5]

  draft.add(planned(beans, (0, 10), (0, 3, 5)), 0, version: 1)
  expect draft.supplies[0].unmet == [0, 0, 3, 0, 0, 0, 5]
}
