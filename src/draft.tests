import ./crops { Crops }
import ./request { Demand }
import ./samples { Almanac, beans, corn, planned, planted }

with Crops = Almanac {}

test "a draft starts from what's planted, and its copies go their own way" {
  parent = Draft.new(Request {
    weeks: 4,
    bed_feet: [10, 10],
    planted: [planned(beans, (0, 3), (-4, -1, 2)), planted(corn, (3, 9), (-4, 2, 3))],
    demands: [Demand { crop: beans, weekly: [5, 9, 9, 9] }],
  })

  sown = planned(beans, (0, 4), (0, 3, 5), bed: 1)
  var child = copy parent
  child.add(sown, 0, version: 1)

  expect parent.unmet[0].value == [0, 3, 9, 9] and parent.new_plantings().is_empty()
  expect child.unmet[0].value == [0, 3, 9, 1] and child.new_plantings() == [sown]
  expect parent.versions == [0, 0] and child.versions == [0, 1]
}
