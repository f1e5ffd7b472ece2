// Offers a score for each pair, and returns the positions of those that are kept.
fn kept(width: Int, scores: [(Int, Int)]) -> List<Int> {
  var list = Shortlist<Int>.new(width)
  for at, (lost, effort) in scores { list.offer(Score { lost, effort: F64(effort) }, at) }
  list.best_first()
}

test "no saving in ground makes up for lost harvest" {
  expect kept(3, [(2, 0), (1, 900), (3, -5), (1, 800)]) == [3, 1, 0]
}

test "ties can't crowd out the other ideas" {
  expect kept(8, List.filled(20, (0, 1)) + [(0, 2), (0, 0)]) == [21, 0, 1, 20]
}

test "it agrees with sorting everything" (drawn: List<(u8, Bool)>, size: u8) {
  width = Int(size) % 12 + 1
  scores = drawn.map(((lost, effort)) => (Int(lost) % 5, Int(effort)))
  ranked = List
    .filled_by(scores.size, at => Int(at))
    .filter(at => scores[..at].count(each => each == scores[at]) * 4 < width)
    .sorted_by(at => scores[at])

  expect kept(width, scores) == ranked.first_items(width)
}
