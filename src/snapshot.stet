// The part of a pedigree that one call works from. A call is affected by a correction or a removal
// only if that plant is in its snapshot.
import cores
import tasks
import server/saved_state
import ./ancestry { Ancestry }
import ./effort
import ./lineage { at_any_size, at_full_speed, check_at_most, Lineage, TooManyPlants }
import ./plant { Name }
import ./refusal { Refusal }
import ./state { database, Revision, State }
import ./turns { Canceled, Pacer }

pub type Snapshot {
  pub readonly pedigree: Name,
  pub readonly lineage: ProofOnly<Lineage>,
  pub readonly ancestry: Frozen<Ancestry>,
  pub readonly revision: Revision,  // the latest that the ancestry is known to match
}
  claim @ancestry.is_of(@lineage)

// A plant in the snapshot has been corrected or removed.
pub data Outdated {}

// Takes these plants and their ancestors, as they're saved now.
pub fn Snapshot.of(pedigree: Name, names: [Name]) -> Snapshot fails Refusal | Canceled {
  claim if succeeds { result.is_for(pedigree, names) }
  claim if succeeds {
    last saved_state.Database<State>.state(_) returned state and result.is_at(state)
  }

  state = database.state()
  cores.compute(() => Snapshot.from(state, pedigree, names, at_any_size, at_full_speed))
    else fail Canceled {}
}

// Takes the same snapshot without waiting for a helper thread, or returns none if it has more
// plants than a quick question may.
pub fn Snapshot.if_small(pedigree: Name, names: [Name]) -> Snapshot? fails Refusal {
  claim if succeeds and result is some(snapshot) { snapshot.is_for(pedigree, names) }
  claim if succeeds and result is some(snapshot) {
    last saved_state.Database<State>.state(_) returned state and snapshot.is_at(state)
  }

  Snapshot.if_at_most(effort.quick.plants, pedigree, names, at_full_speed)
}

// The same for a medium question, whose plants are too many to trace at once. So it takes turns on
// this core, since every helper thread may be tracing for a slow call.
pub fn Snapshot.if_medium(pedigree: Name, names: [Name]) -> Snapshot? {
  claim if succeeds and result is some(snapshot) { snapshot.is_for(pedigree, names) }
  claim if succeeds and result is some(snapshot) {
    last saved_state.Database<State>.state(_) returned state and snapshot.is_at(state)
  }

  var pacer = Pacer {}
  Snapshot.if_at_most(effort.medium.plants, pedigree, names, () => pacer.step())
}

// Takes a small one at once. A large one waits until it can leave a helper thread for the
// questions.
pub fn Snapshot.for_search_or_plan(pedigree: Name, names: [Name]) -> Snapshot {
  claim if succeeds { result.is_for(pedigree, names) }
  claim if succeeds {
    any saved_state.Database<State>.state(_) returned state { result.is_at(state) }
  }

  Snapshot.if_small(pedigree, names) else turns.leaving_a_helper(() => Snapshot.of(pedigree, names))
}

fn Snapshot.if_at_most<E>(
  max_plants: Size,
  pedigree: Name,
  names: [Name],
  pace: fn() fails E,
) -> Snapshot? fails Refusal | E {
  claim if succeeds and result is some(snapshot) { snapshot.is_for(pedigree, names) }
  claim if succeeds and result is some(snapshot) {
    last saved_state.Database<State>.state(_) returned state and snapshot.is_at(state)
  }

  state = database.state()
  Snapshot.from(
    state,
    pedigree,
    names,
    met => check_at_most(max_plants, met),
    pace,
  ) catch TooManyPlants(_) {
    return none
  }
}

fn Snapshot.from<E>(
  state: State,
  pedigree: Name,
  names: [Name],
  check_size: fn(Int) fails E,
  pace: fn() fails E,
) -> Snapshot fails Refusal | E {
  claim if succeeds { result.is_for(pedigree, names) and result.is_at(state) }

  revision = state.revision(pedigree)
  lineage = state.trace(pedigree, names, check_size, pace)
  Snapshot {
    pedigree,
    lineage: proof_only(lineage),
    ancestry: Frozen.of(Ancestry.of(lineage, pace)),
    revision,
  }
}

// Call this before each reply that rests on the snapshot, with no wait between the two.
pub fn Snapshot.check_current(edit self) fails Outdated | Refusal {
  claim if succeeds {
    last saved_state.Database<State>.state(_) returned state and every earlier: State {
      if (old self).is_at(earlier) and state.follows(earlier) { @is_at(state) }
    }
  }

  @catch_up(database.state())
}

fn Snapshot.catch_up(edit self, state: State) fails Outdated | Refusal {
  // No correction or removal of one of its plants is missed, and nothing else makes it outdated.
  claim every earlier: State {
    if succeeds and (old self).is_at(earlier) and state.follows(earlier) { @is_at(state) }
  }

  claim if fails Outdated(_) {
    any name, _ in @lineage.plants { state.is_changed_after(@pedigree, name, @revision) }
  }

  revision = state.revision(@pedigree)
  if revision == @revision { return }
  if state.has_changed(@pedigree, @revision, name => @ancestry.plants.has(name)) {
    fail Outdated {}
  }

  @revision = revision
}

// Returns once the pedigree changes, `key` is woken or the task is canceled.
pub fn Snapshot.wait_for_change_or(self, key: tasks.Notify) {
  tasks.cancel_on_wake(key, () => {
    change = database.watch(state => state.is_past(@pedigree, @revision)) catch _ {
      panic("a test of rows in memory can't fail")
    }

    _ = change.key.wait_until(() => change.is_due())
  })
}

// ## Terms for the claims

// It has these plants and their ancestors, and no others.
pub spec fn Snapshot.is_for(self, pedigree: Name, names: [Name]) -> Bool {
  @pedigree == pedigree and @lineage.is_traced_from(names)
}

// Each of its plants has the origin that's saved in this state.
pub spec fn Snapshot.matches(self, state: State) -> Bool { state.has_recorded(@pedigree, @lineage) }

pub spec fn Snapshot.is_at(self, state: State) -> Bool {
  @matches(state) and @revision == state.saved_revision(@pedigree)
}

// ## Proofs

// So a reply that has passed `check_current` can't offer a plant that's gone.
pub proof fn has_no_missing_plant(snapshot: Snapshot, state: State, name: Name) {
  require snapshot.is_at(state), state.saved_origin(snapshot.pedigree, name) is none
  claim not snapshot.ancestry.plants.has(name)
}
