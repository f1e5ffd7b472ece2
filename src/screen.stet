// Which of a need's choices are worth trying. A step of the beam and a run's survey both ask a
// `Screen`, and differ only in what they count toward its limit. A step counts the choices that its
// leading draft has room for, and a survey those that give it a site.

part of beam

// If every bed grows a stored crop differently, thousands of choices can help each of its weeks.
// Only this many of the best are compared.
const stored_choices = 32

// A crop that isn't stored has few choices, all picked in the need's week, so they all pass.
data Screen {
  is_stored: Bool,

  // A choice can only help if it gives something in one of the weeks from the first to the last.
  first_week: Int,
  last_week: Int,
}

fn Screen.new(draft: Draft, need: Need) -> Screen {
  supply = draft.supplies[need.demand]
  first_week = first_helpful_week(supply, need.week)
  Screen { is_stored: supply.store is not none, first_week, last_week: need.week }
}

// Admits whatever might help one of the drafts.
fn Screen.for_any(drafts: [Draft], need: Need) -> Screen {
  claim every request: Request {
    if are_described(request, drafts, need) { result.is_for(request, drafts, need) }
  }

  var screen = Screen.new(drafts[0], need)
  for at in 1..drafts.size {
    invariant every request: Request {
      if are_described(request, drafts, need) { screen.is_for(request, drafts[..at], need) }
    }

    screen.first_week = min(screen.first_week, Screen.new(drafts[at], need).first_week)
  }

  screen
}

fn Screen.admits(self, choice: Choice) -> Bool {
  not @is_stored or choice.timing.gives_between(@first_week, @last_week)
}

// The limit never stops a search that has found nothing, or a week could be left short with room to
// help it.
fn Screen.may_stop(self, compared: Int, has_found: Bool) -> Bool {
  @is_stored and compared >= stored_choices and has_found
}

// Whether any parent has an opening for a choice that's worth trying.
fn Search.has_room(self, parents: [Draft], need: Need) -> Bool {
  spec is_sane = @may_extend(parents, need)

  claim if is_sane and not result {
    every choice in need.choices { @rules_out(choice.beds, parents, need, choice.timing) }
  }

  proof if is_sane {
    prove every draft in parents { draft.is_sound(@request) }
  }

  screen = Screen.for_any(parents, need)
  for choice in need.choices {
    proof if is_sane {
      screen_misses_no_help(@request, screen, parents, need, choice)
    }

    if screen.admits(choice) and @find_parent_with_room(parents, need, choice) is not none {
      return true
    }
  }

  false
}

fn Search.find_parent_with_room(self, parents: [Draft], need: Need, choice: Choice) -> Size? {
  spec crop = @request.demands.get(need.demand)?.crop else 0
  spec is_sane = @may_extend(parents, need)
    and choice.is_for(@request, crop)
    and every draft in parents { draft.is_sound(@request) }

  claim if is_sane and result is none { @rules_out(choice.beds, parents, need, choice.timing) }

  spec sow_week = choice.timing.sow_week
  newcomer = choice.timing.occupant(@request.demands[need.demand].crop)
  for parent, draft in parents {
    invariant if is_sane {
      every tried in parents[..parent] {
        every bed in choice.beds { has_no_room(@request, tried.layout(), crop, bed, sow_week) }
      }
    }

    for done, bed in choice.beds {
      invariant if is_sane {
        every full in choice.beds[..done] {
          has_no_room(@request, draft.layout(), crop, full, sow_week)
        }
      }

      if parent > 0 and draft.versions[bed] == parents[parent - 1].versions[bed] { continue }
      if not draft.grounds[bed].openings(newcomer, @request.min_feet).is_empty() { return parent }
      proof if is_sane { no_opening_is_no_room(@request, draft, choice, crop, bed) }
    }
  }

  none
}
