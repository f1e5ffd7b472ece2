// One bed in a partial plan, kept in a form that makes it quick to find room.

import ./crops { Crops, Occupant, Sowing, occupant_of }
import ./planting { Planting }

// The feet or weeks from `from` up to but not including `to`.
pub data Span { from: Int, to: Int }

pub fn Span.length(self) -> Int { @to - @from }

// A stretch whose feet all have the same occupants, which are in the order that they're sown. So
// the caller is asked about it once, however long it is.
pub data Patch { from: Int, to: Int, occupants: List<Occupant> }

pub type Ground {
  bed: Int,
  pub readonly feet: Int,

  // These run from one end of the bed to the other.
  pub readonly patches: List<Patch>,

  // The plantings that hadn't been cleared when the season began.
  pub readonly plantings: List<Planting> = [],
}

pub fn Ground.new(bed: Int, feet: Int) -> Ground {
  Ground { bed, feet, patches: [Patch { from: 0, to: feet, occupants: [] }] }
}

// Adds a planting, whose ground has to be free.
pub fn Ground.add(edit self, planting: Planting) {
  @split_at(planting.from_foot)
  @split_at(planting.to_foot)
  for edit patch in @patches {
    if planting.covers(patch.from) {
      patch.occupants.insert(patch.count_sown_before(planting.sow_week), occupant_of(planting))
    }
  }

  if planting.clear_week > 0 { @plantings.push(planting) }
}

fn Ground.split_at(edit self, foot: Int) {
  at = @patches.find_where(patch => patch.from < foot < patch.to) else return
  @patches.insert(at + 1, Patch { ..@patches[at], from: foot })
  @patches[at].to = foot
}

// Finds the longest stretches, of at least `min_feet`, that are free for the newcomer's whole stay
// and that it wouldn't break the rotation of.
pub fn Ground.openings(self, newcomer: Occupant, min_feet: Int) -> List<Span> {
  var openings = List<Span>(), from = 0
  for patch in @patches {
    if patch.is_free_for(newcomer) and patch.rotation_allows(newcomer, @bed) { continue }
    if patch.from - from >= min_feet { openings.push(Span { from, to: patch.from }) }
    from = patch.to
  }

  if @feet - from >= min_feet { openings.push(Span { from, to: @feet }) }
  openings
}

// Returns the bare weeks around a free one, from the last clearing to the next sowing.
pub fn Patch.bare_spell(self, week: Int) -> Span {
  at = @count_sown_before(week)
  Span {
    from: @occupants.get(at - 1)?.clear_week else Int.min_value(),
    to: @occupants.get(at)?.sow_week else Int.max_value(),
  }
}

fn Patch.is_free_for(self, newcomer: Occupant) -> Bool {
  spell = @bare_spell(newcomer.sow_week)
  spell.from <= newcomer.sow_week and newcomer.clear_week <= spell.to
}

// A newcomer becomes part of the history of whatever is sown after it, so those are asked again.
fn Patch.rotation_allows(self, newcomer: Occupant, bed: Int) -> Bool {
  at = @count_sown_before(newcomer.sow_week)
  if not suits(newcomer, bed, @occupants[..at]) { return false }
  if at == @occupants.size { return true }

  var occupants = copy @occupants
  occupants.insert(at, newcomer)
  every later in at + 1..occupants.size { suits(occupants[later], bed, occupants[..later]) }
}

// This looks from the end, since most occupants are from earlier years.
fn Patch.count_sown_before(self, week: Int) -> Size {
  var count: Size = @occupants.size
  while count > 0 and @occupants[count - 1].sow_week >= week { count -= 1 }
  count
}

fn suits(occupant: Occupant, bed: Int, history: [Occupant]) -> Bool {
  Crops.suits(Sowing { crop: occupant.crop, bed, week: occupant.sow_week }, history)
}
