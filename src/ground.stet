// One bed in a partial plan, kept in a form that makes it quick to find room.

import ./crops { Crops, Occupant, Sowing, occupant_of }
import ./history {
  accepts, history_grows, history_is_succession, history_of, is_free, is_succession, is_tidy,
  position, rotates, with_occupant,
}
import ./planting { Planting }

// The feet or weeks from `from` up to but not including `to`.
pub data Span { from: Int, to: Int }

pub fn Span.length(self) -> Int { @to - @from }

// A stretch whose feet all have the same occupants, which are in the order that they're sown. So
// the caller is asked about it once, however long it is.
pub data Patch { from: Int, to: Int, occupants: List<Occupant> }

pub type Ground {
  pub readonly bed: Int,
  pub readonly feet: Int,

  // These run from one end of the bed to the other.
  pub readonly patches: List<Patch>,

  // The plantings that hadn't been cleared when the season began.
  pub readonly plantings: List<Planting> = [],

  // Every planting, in the order that they were added.
  pub readonly sown: ProofOnly<List<Planting>> = proof_only([]),
}
  claim spans_bed(@patches, @feet)
  claim every patch in @patches { shows(patch, @sown) }
  claim @plantings == @sown.filter(planting => planting.clear_week > 0)

spec fn spans_bed(patches: [Patch], feet: Int) -> Bool {
  patches.size > 0
    and patches[0].from == 0
    and patches[patches.size - 1].to == feet
    and (every patch in patches { 0 <= patch.from < patch.to <= feet })
    and (every at in 1..patches.size { patches[at - 1].to == patches[at].from })
    and every later in 0..patches.size {
      every earlier in 0..later { patches[earlier].to <= patches[later].from }
    }
}

spec fn shows(patch: Patch, sown: [Planting]) -> Bool {
  every foot in patch.from..patch.to { patch.occupants == history_of(sown, foot) }
}

pub spec fn Ground.has_no_room(self, newcomer: Occupant, min_feet: Int) -> Bool {
  every span: Span { not @is_opening(span, newcomer, min_feet) }
}

// The span isn't a sliver, and each of its feet accepts the newcomer.
pub spec fn Ground.is_opening(self, span: Span, newcomer: Occupant, min_feet: Int) -> Bool {
  0 <= span.from < span.to <= @feet
    and span.to - span.from >= min_feet
    and every foot in span.from..span.to { accepts(history_of(@sown, foot), newcomer, @bed) }
}

pub fn Ground.new(bed: Int, feet: Int) -> Ground {
  proved require feet > 0
  claim result.bed == bed and result.feet == feet
  claim result.sown.size == 0

  Ground { bed, feet, patches: [Patch { from: 0, to: feet, occupants: [] }] }
}

// Adds a planting, whose ground has to be free.
pub fn Ground.add(edit self, planting: Planting) {
  claim @bed == old @bed and @feet == old @feet and @sown == old @sown + [planting]

  @split_at(planting.from_foot)
  @split_at(planting.to_foot)
  spec split = @patches
  spec sown = @sown
  @sown = proof_only(@sown + [planting])
  for at, edit patch in @patches {
    invariant every i in 0..at { shows(@patches[i], @sown) }
    invariant every i in at..split.size { @patches[i] == split[i] }

    if planting.covers(patch.from) {
      patch.occupants.insert(patch.count_sown_before(planting.sow_week), occupant_of(planting))
    }

    prove every foot in patch.from..patch.to { patch.occupants == history_of(@sown, foot) } by {
      history_grows(sown, planting, foot)
    }
  }

  if planting.clear_week > 0 { @plantings.push(planting) }
}

fn Ground.split_at(edit self, foot: Int) {
  claim @bed == old @bed
    and @feet == old @feet
    and @sown == old @sown
    and @plantings == old @plantings
  claim every patch in @patches { not patch.from < foot < patch.to }
  claim every patch in @patches {
    any whole in old @patches { whole.from <= patch.from and patch.to <= whole.to }
  }

  at = @patches.find_where(patch => patch.from < foot < patch.to) else return
  @patches.insert(at + 1, Patch { ..@patches[at], from: foot })
  @patches[at].to = foot
}

// Finds the longest stretches, of at least `min_feet`, that are free for the newcomer's whole stay
// and that it wouldn't break the rotation of.
pub fn Ground.openings(self, newcomer: Occupant, min_feet: Int) -> List<Span> {
  spec is_sane = is_tidy(@sown, @bed) and newcomer.sow_week < newcomer.clear_week and min_feet >= 1

  claim if is_sane {
    every span in result { @is_opening(span, newcomer, min_feet) }
  }

  claim if is_sane and result.is_empty() { @has_no_room(newcomer, min_feet) }

  var openings = List<Span>(), from = 0
  for at, patch in @patches {
    spec reached = if at == 0 { 0 } else { @patches[at - 1].to }

    invariant 0 <= from <= reached
    invariant if is_sane {
      every foot in from..reached { accepts(history_of(@sown, foot), newcomer, @bed) }
    }

    invariant if is_sane and from > 0 { not accepts(history_of(@sown, from - 1), newcomer, @bed) }
    invariant if is_sane {
      every span in openings { @is_opening(span, newcomer, min_feet) }
    }

    invariant if is_sane and openings.is_empty() {
      every span: Span {
        span.from >= from or not @is_opening(span, newcomer, min_feet)
      }
    }

    proof if is_sane { history_is_succession(@sown, @bed, patch.from) }
    if patch.accepts(newcomer, @bed) { continue }
    if patch.from - from >= min_feet { openings.push(Span { from, to: patch.from }) }
    from = patch.to
  }

  if @feet - from >= min_feet { openings.push(Span { from, to: @feet }) }
  openings
}

// Returns a planting of this bed with as much of the ground at each of its ends as would accept it.
pub fn Ground.lengthened(self, planting: Planting) -> Planting {
  spec is_sane = is_tidy(@sown, @bed)
    and planting.sow_week < planting.clear_week
    and 0 <= planting.from_foot < planting.to_foot <= @feet

  claim result == Planting { ..planting, from_foot: result.from_foot, to_foot: result.to_foot }
  claim if is_sane {
    0 <= result.from_foot <= planting.from_foot
      and not @would_accept(planting, result.from_foot - 1)
      and every foot in result.from_foot..planting.from_foot { @would_accept(planting, foot) }
  }

  claim if is_sane {
    planting.to_foot <= result.to_foot <= @feet
      and not @would_accept(planting, result.to_foot)
      and every foot in planting.to_foot..result.to_foot { @would_accept(planting, foot) }
  }

  occupant = occupant_of(planting)
  var from = planting.from_foot, to = planting.to_foot
  for at, patch in reverse @patches {
    invariant if is_sane {
      0 <= from <= planting.from_foot
        and (from <= (@patches.get(at)?.from else @feet) or not @would_accept(planting, from - 1))
        and every foot in from..planting.from_foot { @would_accept(planting, foot) }
    }

    // In both loops, `accepts` relies on a patch's occupants following one another.
    proof if is_sane { history_is_succession(@sown, @bed, patch.from) }
    if patch.from < from <= patch.to and patch.accepts(occupant, @bed) { from = patch.from }
  }

  for at, patch in @patches {
    invariant if is_sane {
      planting.to_foot <= to <= @feet
        and (to >= (@patches.get(at)?.from else @feet) or not @would_accept(planting, to))
        and every foot in planting.to_foot..to { @would_accept(planting, foot) }
    }

    proof if is_sane { history_is_succession(@sown, @bed, patch.from) }
    if patch.from <= to < patch.to and patch.accepts(occupant, @bed) { to = patch.to }
  }

  Planting { ..planting, from_foot: from, to_foot: to }
}

spec fn Ground.would_accept(self, planting: Planting, foot: Int) -> Bool {
  0 <= foot < @feet and accepts(history_of(@sown, foot), occupant_of(planting), @bed)
}

// Returns the bare weeks around a free one, from the last clearing to the next sowing.
pub fn Patch.bare_spell(self, week: Int) -> Span {
  at = @count_sown_before(week)
  Span {
    from: @occupants.get(at - 1)?.clear_week else Int.min_value(),
    to: @occupants.get(at)?.sow_week else Int.max_value(),
  }
}

fn Patch.accepts(self, newcomer: Occupant, bed: Int) -> Bool {
  @is_free_for(newcomer) and @rotation_allows(newcomer, bed)
}

fn Patch.is_free_for(self, newcomer: Occupant) -> Bool {
  claim if is_succession(@occupants) and newcomer.sow_week < newcomer.clear_week {
    result == is_free(@occupants, newcomer)
  }

  spell = @bare_spell(newcomer.sow_week)
  spell.from <= newcomer.sow_week and newcomer.clear_week <= spell.to
}

// A newcomer becomes part of the history of whatever is sown after it, so those are asked again.
fn Patch.rotation_allows(self, newcomer: Occupant, bed: Int) -> Bool {
  claim if is_succession(@occupants) {
    result == rotates(with_occupant(@occupants, newcomer), bed, newcomer.sow_week)
  }

  at = @count_sown_before(newcomer.sow_week)
  if not suits(newcomer, bed, @occupants[..at]) { return false }
  if at == @occupants.size { return true }

  var occupants = copy @occupants
  occupants.insert(at, newcomer)
  every later in at + 1..occupants.size { suits(occupants[later], bed, occupants[..later]) }
}

// This looks from the end, since most occupants are from earlier years.
fn Patch.count_sown_before(self, week: Int) -> Size {
  claim result == position(@occupants, week)

  var count: Size = @occupants.size
  while count > 0 and @occupants[count - 1].sow_week >= week { count -= 1 }
  count
}

fn suits(occupant: Occupant, bed: Int, history: [Occupant]) -> Bool {
  Crops.suits(Sowing { crop: occupant.crop, bed, week: occupant.sow_week }, history)
}
