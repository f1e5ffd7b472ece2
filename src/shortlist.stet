// How partial plans are compared, and the beam that keeps the best of them.

// Lower is better, and `effort` only settles a tie in `lost`.
pub data Score {
  // The value of the demand that the search has reached so far and left unmet.
  lost: i128,

  // An estimate, in foot-weeks, of the ground that's used, wasted and still needed.
  effort: F64,
}

pub fn Score.beats(self, other: Score) -> Bool {
  @lost < other.lost or (@lost == other.lost and @effort < other.effort)
}

pub fn Score.plus(self, change: Score) -> Score {
  Score { lost: @lost + change.lost, effort: @effort + change.effort }
}

// The same plantings made in another order can differ by a rounding error.
pub fn Score.ties_with(self, other: Score) -> Bool {
  @lost == other.lost and (@effort - other.effort).abs() < 1e-6
}

pub data Entry<Item: Owned> { score: Score, item: Item }

// The best few of the items that it's offered.
pub type Shortlist<Item: Owned> {
  pub readonly width: Int,

  // The best is first.
  pub readonly entries: List<Entry<Item>> = [],
}
  claim every later in 0..@entries.size {
    every earlier in 0..later { @entries[earlier].score.lost <= @entries[later].score.lost }
  }

// It has an item that loses no more than this.
pub spec fn Shortlist.reaches(self, lost: Int) -> Bool {
  @entries.size > 0 and @entries[0].score.lost <= lost
}

pub fn Shortlist.new(width: Int) -> Shortlist<Item> { Shortlist { width } }

// Whether an item with this score is good enough to be worth offering.
pub fn Shortlist.has_room_for(self, score: Score) -> Bool {
  @entries.size < @width or score.beats(@entries[@entries.size - 1].score)
}

// Equal scores nearly always come from the same planting in beds that are alike. A farm has enough
// of those to fill any beam with one idea, so they only get a quarter of it.
pub fn Shortlist.offer(edit self, score: Score, take item: Item) {
  claim @width == old @width
  claim every entry in @entries {
    identical(entry, Entry { score, item: old item })
      or any earlier in old @entries { identical(entry, earlier) }
  }

  // Nothing that loses the least is turned away or dropped, except for its equal.
  claim if @width >= 1 {
    @reaches(score.lost) and every earlier in old @entries { @reaches(earlier.score.lost) }
  }

  if not @has_room_for(score) { return }
  first_tie =
    @entries.partition_point(each => each.score.beats(score) and not each.score.ties_with(score))
  last_tie = first_tie + @width.ceil_div(4) - 1
  if @entries.get(last_tie) is some(entry) and entry.score.ties_with(score) { return }

  @entries.insert(@entries.partition_point(each => not score.beats(each.score)), Entry {
    score,
    item,
  })

  @entries.truncate(@width)
}

pub fn Shortlist.best_first(take self) -> List<Item> {
  claim identical(result, (old @entries).map(entry => entry.item))

  var items = List<Item>()
  for entry in take @entries { items.push(entry.item) }
  items
}
