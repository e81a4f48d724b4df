// The part of a pedigree that one call works from. A call is affected by a correction only if the
// corrected plant is in its snapshot.
import cores
import tasks
import ./ancestry { Ancestry }
import ./plant { Name }
import ./refusal { Refusal }
import ./state { database, Revision }
import ./turns { Canceled }

const max_plants_if_small = 1_000  // about a millisecond's work

pub type Snapshot {
  pedigree: Name,
  pub readonly ancestry: Frozen<Ancestry>,
  pub readonly revision: Revision,  // the latest that the ancestry is known to match
}

// A plant in the snapshot has been corrected.
pub data Outdated {}

// Takes these plants and their ancestors, as they're saved now.
pub fn Snapshot.of(pedigree: Name, names: [Name]) -> Snapshot fails Refusal | Canceled {
  state = database.state()
  revision = state.revision(pedigree)
  ancestry = cores.compute(() => Frozen.of(Ancestry.of(state.trace(pedigree, names))))
    else fail Canceled {}
  Snapshot { pedigree, ancestry, revision }
}

// Takes the same snapshot without waiting for a helper thread, or returns none if it would be
// large.
pub fn Snapshot.if_small(pedigree: Name, names: [Name]) -> Snapshot? fails Refusal {
  state = database.state()
  revision = state.revision(pedigree)
  lineage = state.trace(
    pedigree, names, max_plants_if_small,
  ) catch Refusal { reason: :too_large, .. } {
    return none
  }

  Snapshot { pedigree, ancestry: Frozen.of(Ancestry.of(lineage)), revision }
}

// Call this before each reply that rests on the snapshot, with no wait between the two.
pub fn Snapshot.check_current(edit self) fails Outdated | Refusal {
  state = database.state()
  revision = state.revision(@pedigree)
  if revision == @revision { return }
  if state.has_corrected(@pedigree, @revision, name => @ancestry.plants.has(name)) {
    fail Outdated {}
  }

  @revision = revision
}

// Returns once the pedigree changes, `key` is woken or the task is canceled.
pub fn Snapshot.wait_for_change_or(self, key: tasks.Notify) {
  tasks.cancel_on_wake(key, () => {
    change = database.watch(state => state.is_past(@pedigree, @revision)) catch _ {
      panic("a test of rows in memory can't fail")
    }

    _ = change.key.wait_until(() => change.is_due())
  })
}
