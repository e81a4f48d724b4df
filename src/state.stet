// The saved pedigrees. A change edits a draft of the State, which is discarded if the change is
// refused, so nothing here has to undo its earlier edits.
import server/saved_state
import server/store
import ./lineage
import ./plant { Name, Origin, Plant }
import ./refusal { Refusal }

const max_plants_in_pedigree = 200_000

// Counts the changes to one pedigree.
pub type Revision = Int

data PlantRow { origin: Origin }

pub type State {
  revisions: store.Table<Name, Revision> = store.Table(),
  plants: store.Table<(Name, Name), PlantRow> = store.Table(),  // by pedigree, then by plant
}

pub State is store.Tables

pub State is saved_state.Stored {
  fn rules(_before: State, _after: State, edit _tx: saved_state.Tx) {}
}

pub const database = saved_state.Database<State>.new()

pub fn State.new() -> State { State {} }

// Adds plants to a pedigree, and creates it if it's new. A plant that is already there has to have
// the same origin, so that sending an upload again is harmless.
pub fn State.upload(edit self, pedigree: Name, plants: [Plant]) -> Revision fails Refusal {
  names = plants.map(plant => plant.name)
  refusal.check_listed_once(names)
  var revision = @revisions.get(pedigree) else 0
  next_revision = revision + 1
  for Plant { name, origin } in plants {
    if @origin(pedigree, name) is some(recorded) {
      if recorded != origin.value { fail Refusal.about(:conflict, name) }
      continue
    }

    @plants.insert((pedigree, name), PlantRow { origin: origin.value })
    revision = next_revision
  }

  if @plants.count_under(pedigree) > max_plants_in_pedigree {
    fail Refusal { reason: :pedigree_full }
  }

  _ = lineage.trace(names, name => @origin(pedigree, name))
  @revisions.put(pedigree, revision)
  revision
}

fn State.origin(self, pedigree: Name, name: Name) -> Origin? {
  @plants.get((pedigree, name))?.origin
}
