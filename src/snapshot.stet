// The part of a pedigree that one call works from.
import cores
import ./ancestry { Ancestry }
import ./plant { Name }
import ./refusal { Refusal }
import ./state { database, Revision }
import ./turns { Canceled }

pub type Snapshot { pub readonly ancestry: Frozen<Ancestry>, pub readonly revision: Revision }

// Takes these plants and their ancestors, as they're saved now.
pub fn Snapshot.of(pedigree: Name, names: [Name]) -> Snapshot fails Refusal | Canceled {
  state = database.state()
  revision = state.revision(pedigree)
  ancestry = cores.compute(() => Frozen.of(Ancestry.of(state.trace(pedigree, names))))
    else fail Canceled {}
  Snapshot { ancestry, revision }
}
