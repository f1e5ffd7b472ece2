// Runs of plantings, for a need that takes several. Each step of the beam compares the farm's
// openings for every draft. A run surveys them once, for one draft, and then fills them in turn.

part of beam

// The beam leaves a need to the runs if its own steps would look at this many openings in all.
const most_openings = 1000

// What one of a need's choices would do in a bed's longest opening.
data Site {
  // A position in the need's choices, and one in that choice's beds.
  choice: Size,
  place: Int,

  // That bed, and how many openings it has for the choice.
  bed: Size,
  openings: Size,

  // Whether the planting would meet as much of the need as its choice can.
  is_ample: Bool,

  // What it would add to the draft's score.
  change: Score,

  // The ground that it takes for its useful harvest, in steps of a thousandth, so that rounding
  // errors don't tell equal beds apart.
  grade: F64,
}

// Neither suits every need. Good soil may be in short beds, but the sowing that's most sparing of
// ground may not give enough from the beds that there are.
type Aim = least_ground | most_harvest

fn Aim.prefers(self, a: Site, b: Site) -> Bool {
  if self == :least_ground and a.grade != b.grade { a.grade < b.grade } else { gains_more(a, b) }
}

fn gains_more(a: Site, b: Site) -> Bool {
  a.change.beats(b.change)
    or (not b.change.beats(a.change) and (a.choice, a.place) < (b.choice, b.place))
}

// A draft, and how many plantings the run has added to it.
data Run { draft: Draft, plantings: Int }

// The beam's steps would look at every opening again for each of the run's plantings.
fn Run.replaces_steps(self, sites: [Site]) -> Bool {
  @plantings * sites.sum(site => Int(site.openings)) >= most_openings
}

// The first step toward a need. It makes the leader's runs, and extends the parents as every later
// step does, unless that would take too long.
fn Search.extend_or_run(edit self, parents: [Draft], need: Need) -> List<Draft> fails BadAnswer {
  spec is_sane = (old self).may_extend(parents, need)

  claim @progress.continues(old @progress)
  claim if succeeds and is_sane { @is_step(result, parents, need) }
  claim if is_sane and fails answer { is_wrong(@request, answer) }
  claim if is_sane { is_closer never returned false }

  // A sweep over a full farm has one draft, and would take twice as long if it also surveyed.
  if parents.is_empty() or (parents.size == 1 and not @has_room(parents, need)) { return [] }

  sites = @survey(parents[0], need)
  for_harvest = @run(parents[0], need, sites, :most_harvest)
  var drafts: List<Draft> = if for_harvest is some(run) and run.replaces_steps(sites) {
    [run.draft]
  } else {
    @extend(parents, need)
  }

  // The beam's own steps go for the most harvest too, so only a different result adds anything.
  if @run(parents[0], need, sites, :least_ground) is some(for_ground)
      and not (for_harvest is some(run) and run.draft.score.ties_with(for_ground.draft.score)) {
    drafts.push(for_ground.draft)
  }

  drafts
}

// Fills the best sites in turn. It stops short of the planting that would meet the need, since the
// beam finds a closer fit for that. Returns none if it adds nothing.
fn Search.run(edit self, start: Draft, need: Need, take surveyed: List<Site>, aim: Aim) -> Run?
    fails BadAnswer {
  spec was = old @progress
  spec is_sane = (old self).is_meeting(need) and was.has(old @request, start)

  claim @progress.continues(was)
  claim if succeeds and is_sane { @is_meeting(need) }
  claim if succeeds and is_sane and result is some(made) {
    @progress.has(@request, made.draft) and made.draft.score.lost < was.starting_loss(@request)
  }

  claim if succeeds and result is some(made) { unmet_in(made.draft, need) < unmet_in(start, need) }
  claim if is_sane and fails answer { is_wrong(@request, answer) }
  claim if is_sane { is_closer never returned false }

  var drafts: List<Draft> = [start], plantings = 0
  var sites = Heap.of(surveyed, (a, b) => aim.prefers(a, b))
  while drafts[0].unmet_value(@request, need) > 0 {
    decreases unmet_in(drafts[0], need) - Int.min_value()
    invariant @progress.continues(was)
    invariant if is_sane {
      @is_meeting(need)
        and @progress.has(@request, drafts[0])
        and (plantings == 0 or drafts[0].score.lost < was.starting_loss(@request))
    }

    var site = @best_site(edit sites, drafts[0], need, aim) else break
    if drafts[0].versions[site.bed] != start.versions[site.bed] {
      site = @best_in_bed(site, sites.unordered(), drafts[0], need, aim)
    }

    if site.is_ample { break }

    proof unfold is_entrant(@request, was.start, was.reached, drafts[0])
    prove if is_sane { @may_extend(drafts, need) }
    move = @move_at(site, drafts, need) else break
    drafts = [@make_move(drafts, need, move)]
    plantings += 1
  }

  if plantings == 0 { none } else { Run { draft: drafts.remove(0), plantings } }
}

// The best planting at a site, of those that meet only some of the need.
fn Search.move_at(self, site: Site, parents: [Draft], need: Need) -> Move? {
  claim if @may_extend(parents, need) and result is some(move) { @is_good(move, parents, need) }

  choice = need.choices[site.choice]
  var moves = Moves.new(1), memo = Memo {}
  _ = @start_trial(parents, need, choice)
    .offer_in_bed(edit moves, edit memo, choice.beds[site.place])
  moves.partial.entries.first()?.item
}

// A planting seldom makes a site in another bed better, so only the first few are looked at again.
fn Search.best_site(self, edit sites: Heap<Site>, draft: Draft, need: Need, aim: Aim) -> Site? {
  for _ in 0..sites.size + 1 {
    listed = sites.pop((a, b) => aim.prefers(a, b)) else break
    site = @refresh(listed, draft, need) else continue
    sites.push(site, (a, b) => aim.prefers(a, b))
    if site.is_ample or not aim.prefers(listed, site) { return site }
  }

  // The last survey may have left some out.
  sites = Heap.of(@survey(draft, need), (a, b) => aim.prefers(a, b))
  sites.peek()
}

// Once a bed has been sown, another of its sites may follow straight on, and so waste less.
fn Search.best_in_bed(
  self,
  first: Site,
  sites: [Site],
  draft: Draft,
  need: Need,
  aim: Aim,
) -> Site {
  var best = first
  for listed in sites {
    if listed.bed != first.bed { continue }
    if @refresh(listed, draft, need) is some(site) and aim.prefers(site, best) { best = site }
  }

  best
}

// The site as it is in this draft, if it's still of use.
fn Search.refresh(self, site: Site, draft: Draft, need: Need) -> Site? {
  @find_sites(draft, need, site.choice, Span { from: site.place, to: site.place + 1 }).first()
}

// Lists the sites of the choices that are worth trying.
fn Search.survey(self, draft: Draft, need: Need) -> List<Site> {
  screen = Screen.new(draft, need)
  var sites = List<Site>(), compared = 0
  for at, choice in need.choices {
    if screen.may_stop(compared, has_found: not sites.is_empty()) { break }
    if not screen.admits(choice) { continue }
    found = @find_sites(draft, need, at, Span { from: 0, to: choice.beds.size })
    if not found.is_empty() { compared += 1 }
    sites.append(found)
  }

  sites
}

// The sites of one choice, in these of its beds.
fn Search.find_sites(self, draft: Draft, need: Need, choice: Size, places: Span) -> List<Site> {
  Choice { timing, beds } = need.choices[choice].value
  newcomer = timing.occupant(@request.demands[need.demand].crop)
  min_feet = @request.min_feet

  // It's slow to size a planting against a store, so that waits until there's room for one.
  first_open = beds[places.from..places.to].find_where(
    bed => not draft.grounds[bed].openings(newcomer, min_feet).is_empty()
  ) else return []
  supply = draft.supplies[need.demand]
  prospect = find_prospect(supply, timing, need.week, min_feet, @longest_bed) else return []

  var sites = List<Site>(), gains = Map<Int, Gain>(), ample = 0
  for place in places.from + first_open..places.to {
    ground = draft.grounds[beds[place]]
    openings = ground.openings(newcomer, min_feet)
    longest = openings.max_by(span => span.length()) else continue
    feet = min(longest.length(), prospect.lengths.one_week)
    if feet < prospect.shortest { continue }

    stretch = Span { from: longest.from, to: longest.from + feet }
    gain = gains.get_or_insert_by(feet, () => @gain(supply, need, timing, feet))
    is_ample = feet == prospect.lengths.one_week
    sites.push(Site {
      choice,
      place,
      bed: beds[place],
      openings: openings.size,
      is_ample,
      change: @score_change(need, Spot.new(@request, ground, newcomer, stretch), gain),
      grade: ((F64(feet * timing.duration()) / gain.ground_saved).ln() * 1000.0).round(),
    })

    if is_ample { ample += 1 }
    if ample == ample_beds { break }
  }

  sites
}
