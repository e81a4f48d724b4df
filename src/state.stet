// The saved pedigrees. A change edits a draft of the State, which is discarded if the change is
// refused, so nothing here has to undo its earlier edits.
part proofs/state

import server/saved_state
import server/store
import ./lineage { Lineage }
import ./plant { Name, Origin, Plant }
import ./refusal { Refusal }

const max_plants_in_pedigree = 200_000

// Counts the changes to one pedigree.
pub type Revision = Int

type PlantKey = (Name, Name)  // the pedigree, and then the plant

data PlantRow { origin: Origin, corrected_at: Revision? = none }

data PlantIndexes { corrections: store.Index<(Name, Revision)> }

PlantIndexes is store.Indexes<PlantKey, PlantRow> {
  fn add_keys(edit self, key: PlantKey, row: PlantRow) {
    (pedigree, _) = key
    if row.corrected_at is some(revision) { @corrections.add((pedigree, revision)) }
  }
}

data RemovalIndexes { by_revision: store.Index<(Name, Revision)> }

RemovalIndexes is store.Indexes<PlantKey, Revision> {
  fn add_keys(edit self, key: PlantKey, removed_at: Revision) {
    (pedigree, _) = key
    @by_revision.add((pedigree, removed_at))
  }
}

pub type State {
  revisions: store.Table<Name, Revision> = store.Table(),
  plants: store.Table<PlantKey, PlantRow, store.InMemory, PlantIndexes> = store.Table(),

  // When each name was last removed. Only open calls need that, and none outlives the process.
  removals: store.Table<PlantKey, Revision, store.Unsaved, RemovalIndexes> = store.Table(),
}

pub State is store.Tables

pub State is saved_state.Stored {
  // Open calls rely on this rule to find out that they're affected.
  fn rules(before: State, after: State, edit tx: saved_state.Tx) {
    are_marked = after.plants.all_changes(before.plants, (key, old_row, new_row) => {
      if old_row is none { return true }
      (pedigree, _) = key
      mark = if new_row is some(row) { row.corrected_at } else { after.removals.get(key) }
      revision = mark else return false
      after.revisions.get(pedigree) == revision and before.revisions.get(pedigree) == revision - 1
    })

    tx.guard_rule(
      "a plant that's corrected or removed is marked with the next revision",
      are_marked,
    )

    // These never run. They have to be proved of every change, including any that's added later.
    if not tx.skips_proof {
      proved require if before.is_sound() { after.is_sound() }
      proved require after.follows(before)
    }
  }
}

pub const database = saved_state.Database<State>.new()

// ## Changing

// Adds plants to a pedigree, and creates it if it's new. A plant that is already there has to have
// the same origin, so that sending an old upload again can't undo a correction.
pub fn State.upload(edit self, pedigree: Name, plants: [Plant]) -> Revision fails Refusal {
  claim if succeeds { @differs_by(old self, pedigree, plants) }

  for Plant { name, origin } in plants {
    if @origin(pedigree, name) is some(recorded) and recorded != origin.value {
      fail Refusal.about(:conflict, name)
    }
  }

  if not @revisions.has(pedigree) { @revisions.insert(pedigree, 0) }
  @record(pedigree, plants)
}

// Gives new origins to plants that are already in a pedigree.
pub fn State.correct(edit self, pedigree: Name, plants: [Plant]) -> Revision fails Refusal {
  claim if succeeds { @differs_by(old self, pedigree, plants) }

  @check_recorded(pedigree, plants.map(plant => plant.name))
  @record(pedigree, plants)
}

// Every upload and correction goes through here.
fn State.record(edit self, pedigree: Name, plants: [Plant]) -> Revision fails Refusal {
  claim if succeeds and (old self).is_sound() { @is_sound() }
  claim if succeeds { @follows(old self) }
  claim if succeeds { @differs_by(old self, pedigree, plants) }

  refusal.check_listed_once(plants.map(plant => plant.name))
  changed = plants.filter(plant => @origin(pedigree, plant.name) != plant.origin.value)
  if changed.is_empty() { return @revision(pedigree) }

  revision = @revision(pedigree) + 1
  @revisions.put(pedigree, revision)
  prove every i in 0..plants.size {
    every j in 0..i { plants[i].name != plants[j].name }
  }

  for at, Plant { name, origin } in changed {
    invariant every done in changed[..at] {
      @saved_origin(pedigree, done.name) == done.origin.value
    }

    invariant every key: PlantKey {
      @plants.row(key) == (old self).plants.row(key)
        or (key.0 == pedigree and any plant in changed { plant.name == key.1 })
    }

    corrected_at: Revision? = if @plants.has((pedigree, name)) { revision } else { none }
    @plants.put((pedigree, name), PlantRow { origin: origin.value, corrected_at })
  }

  if @plants.count_under(pedigree) > max_plants_in_pedigree {
    fail Refusal { reason: :pedigree_full }
  }

  // There was no cycle before, so a new one would have to pass through a changed plant.
  traced = @trace(pedigree, changed.map(plant => plant.name))
  proof tracing_the_changes_is_enough(old self, self, pedigree, traced)
  revision
}

// Takes plants out of a pedigree, unless one that stays comes from any of them.
pub fn State.remove(edit self, pedigree: Name, names: [Name]) -> Revision fails Refusal {
  claim succeeds == (old self).can_remove(pedigree, names)
  claim if succeeds { @lacks_only(old self, pedigree, names) } else { identical(self, old self) }
  claim if succeeds {
    result == (old self).saved_revision(pedigree) + 1 and @revisions.row(pedigree) == result
  }

  claim if succeeds and (old self).is_sound() { @is_sound() }
  claim if succeeds { @follows(old self) }

  @check_recorded(pedigree, names)
  refusal.check_listed_once(names)
  @check_not_needed(pedigree, names)

  revision = @revision(pedigree) + 1
  @revisions.put(pedigree, revision)
  for at, name in names {
    // The plants so far are gone and marked as removed, and no other row has changed.
    invariant every key: PlantKey {
      if key.0 == pedigree and names[..at].has(key.1) {
        @plants.row(key) is none and @removals.row(key) == revision
      } else {
        @plants.row(key) == (old self).plants.row(key)
          and @removals.row(key) == (old self).removals.row(key)
      }
    }

    @plants.remove((pedigree, name))
    @removals.put((pedigree, name), revision)
  }

  revision
}

// A correction or a removal is only for plants that are there, in a pedigree that exists.
fn State.check_recorded(self, pedigree: Name, names: [Name]) fails Refusal {
  if not @revisions.has(pedigree) { fail Refusal { reason: :no_such_pedigree } }
  for name in names {
    if not @plants.has((pedigree, name)) { fail Refusal.about(:no_such_plant, name) }
  }
}

// This reads the whole pedigree. Removals are rare, and an index of offspring would slow every
// upload.
fn State.check_not_needed(self, pedigree: Name, names: [Name]) fails Refusal {
  claim fails == @needs_any(pedigree, names)

  leaving = Set.of(names)
  for row in @plants.all().under(pedigree) {
    invariant every child: Name {
      _rest.rows_left().has((pedigree, child))
        or names.has(child)
        or every name in names { not @comes_from(pedigree, child, name) }
    }

    (_, child) = row.key()
    if leaving.has(child) { continue }
    if row.value().origin.forebears().first_where(name => leaving.has(name)) is some(needed) {
      fail Refusal { reason: :still_needed, plants: [needed, child] }
    }
  }
}

// ## Reading

// Returns none if there's no such pedigree.
pub fn State.revision_if_any(self, pedigree: Name) -> Revision? { @revisions.get(pedigree) }

pub fn State.revision(self, pedigree: Name) -> Revision fails Refusal {
  @revision_if_any(pedigree) else fail Refusal { reason: :no_such_pedigree }
}

pub fn State.is_past(self, pedigree: Name, revision: Revision) -> Bool {
  @revision_if_any(pedigree) is some(latest) and latest > revision
}

pub fn State.trace<E>(
  self,
  pedigree: Name,
  names: [Name],
  check_size: fn(Int) fails E = lineage.at_any_size,
  pace: fn() fails E = lineage.at_full_speed,
) -> Lineage fails Refusal | E {
  claim if succeeds {
    @has_recorded(pedigree, result) and result.is_traced_from(names)
  }

  lineage.trace(names, name => @origin(pedigree, name), check_size, pace)
}

// Whether any of the plants that `matters` picks has been corrected or removed after this revision,
// even if it has since been uploaded again.
pub fn State.has_changed(self, pedigree: Name, since: Revision, matters: fn(Name) -> Bool) -> Bool {
  claim result == any name: Name { @is_changed_after(pedigree, name, since) and matters(name) }

  has_marked(@plants, it => it.corrections, row => row.corrected_at, pedigree, since, matters)
    or has_marked(
      @removals,
      it => it.by_revision,
      removed_at => removed_at,
      pedigree,
      since,
      matters,
    )
}

// The same for one table, whose index has each row under the revision that it's marked with. Only
// the claim uses `mark_of`, which gives that revision.
fn has_marked<Row: Copy + Owned, In: store.Place<Row>, By: store.Indexes<PlantKey, Row>>(
  table: store.Table<PlantKey, Row, In, By>,
  index: pure fn(By) -> store.Index<(Name, Revision)>,
  mark_of: pure fn(Row) -> Revision?,
  pedigree: Name,
  since: Revision,
  matters: fn(Name) -> Bool,
) -> Bool {
  claim result == any name: Name {
    is_marked_after(table.row((pedigree, name)), mark_of, since) and matters(name)
  }

  for row in table.all_by(index).after((pedigree, since)).through(pedigree) {
    (_, name) = row.key()
    prove is_marked_after(table.row((pedigree, name)), mark_of, since)
    if matters(name) { return true }
  }

  false
}

fn State.origin(self, pedigree: Name, name: Name) -> Origin? {
  claim result == @saved_origin(pedigree, name)

  @plants.get((pedigree, name))?.origin
}

// ## Terms for the claims

pub spec fn State.saved_origin(self, pedigree: Name, name: Name) -> Origin? {
  @plants.row((pedigree, name))?.origin
}

pub spec fn State.has_recorded(self, pedigree: Name, lineage: Lineage) -> Bool {
  every name, plant in lineage.plants { @saved_origin(pedigree, name) == plant.origin }
}

// Every parent that a record names is in its pedigree, and no plant is its own ancestor.
pub spec fn State.is_sound(self) -> Bool {
  every pedigree: Name {
    (every child: Name {
      every forebear: Name {
        if @comes_from(pedigree, child, forebear) { @saved_origin(pedigree, forebear) is not none }
      }
    }) and every line: List<Name> { not @is_cycle(pedigree, line) }
  }
}

// Each of these plants comes from the next, and the line ends where it began.
pub spec fn State.is_cycle(self, pedigree: Name, line: [Name]) -> Bool {
  line.size >= 2
    and line[0] == line[line.size - 1]
    and every i in 1..line.size { @comes_from(pedigree, line[i - 1], line[i]) }
}

pub spec fn State.comes_from(self, pedigree: Name, child: Name, forebear: Name) -> Bool {
  @saved_origin(pedigree, child) is some(origin) and origin.has_forebear(forebear)
}

// Whether this state could come after that one: each plant that differs or is gone is marked as
// corrected or removed in between, and the mark of a removal gives way only to a new one.
pub spec fn State.follows(self, earlier: State) -> Bool {
  every pedigree: Name {
    @saved_revision(pedigree) >= earlier.saved_revision(pedigree) and every name: Name {
      key = (pedigree, name)
      since = earlier.saved_revision(pedigree)
      (if earlier.plants.row(key) is some(row) and @plants.row(key) != row {
        @is_changed_after(pedigree, name, since) and @saved_revision(pedigree) > since
      })
        and if @removals.row(key) != earlier.removals.row(key) {
          @is_removed_after(pedigree, name, since)
        }
    }
  }
}

// These plants have these origins, and every other row is as it was. So is the row of one that
// already had its origin, which therefore restarts nothing.
pub spec fn State.differs_by(self, earlier: State, pedigree: Name, plants: [Plant]) -> Bool {
  (every plant in plants { @saved_origin(pedigree, plant.name) == plant.origin.value })
    and every key: PlantKey {
      @plants.row(key) == earlier.plants.row(key) or any plant in plants {
        key == (pedigree, plant.name)
          and earlier.saved_origin(pedigree, plant.name) != plant.origin.value
      }
    }
}

// These plants are gone, and every other row is as it was.
spec fn State.lacks_only(self, earlier: State, pedigree: Name, names: [Name]) -> Bool {
  every key: PlantKey {
    if key.0 == pedigree and names.has(key.1) {
      @plants.row(key) is none
    } else {
      @plants.row(key) == earlier.plants.row(key)
    }
  }
}

spec fn State.can_remove(self, pedigree: Name, names: [Name]) -> Bool {
  @revisions.row(pedigree) is not none
    and (every at, name in names {
      @saved_origin(pedigree, name) is not none
        and every earlier in 0..at { names[earlier] != name }
    })
    and not @needs_any(pedigree, names)
}

// A plant that isn't one of these comes from one that is.
spec fn State.needs_any(self, pedigree: Name, names: [Name]) -> Bool {
  any child: Name {
    not names.has(child) and any name in names { @comes_from(pedigree, child, name) }
  }
}

pub spec fn State.saved_revision(self, pedigree: Name) -> Revision {
  @revisions.row(pedigree) else 0
}

pub spec fn State.is_corrected_after(self, pedigree: Name, name: Name, since: Revision) -> Bool {
  @plants.row((pedigree, name))?.corrected_at is some(revision) and revision > since
}

pub spec fn State.is_removed_after(self, pedigree: Name, name: Name, since: Revision) -> Bool {
  @removals.row((pedigree, name)) is some(revision) and revision > since
}

spec fn is_marked_after<Row>(
  row: Row?,
  mark_of: pure fn(Row) -> Revision?,
  since: Revision,
) -> Bool {
  row is some(found) and mark_of(found) is some(mark) and mark > since
}

pub spec fn State.is_changed_after(self, pedigree: Name, name: Name, since: Revision) -> Bool {
  @is_corrected_after(pedigree, name, since) or @is_removed_after(pedigree, name, since)
}

// ## Proofs

pub proof fn a_new_state_is_sound() { claim State {}.is_sound() }

// So a call can catch up with any number of changes at once.
pub proof fn every_later_state_follows(first: State, second: State, third: State) {
  require second.follows(first), third.follows(second)
  claim third.follows(first)
}
