// The saved pedigrees. A change edits a draft of the State, which is discarded if the change is
// refused, so nothing here has to undo its earlier edits.
import server/saved_state
import server/store
import ./lineage { Lineage }
import ./plant { Name, Origin, Plant }
import ./refusal { Refusal }

const max_plants_in_pedigree = 200_000

// Counts the changes to one pedigree.
pub type Revision = Int

data PlantRow { origin: Origin }

pub type State {
  revisions: store.Table<Name, Revision> = store.Table(),
  plants: store.Table<(Name, Name), PlantRow> = store.Table(),  // by pedigree, then by plant
}

pub State is store.Tables

pub State is saved_state.Stored {
  fn rules(_before: State, _after: State, edit _tx: saved_state.Tx) {}
}

pub const database = saved_state.Database<State>.new()

pub fn State.new() -> State { State {} }

// ## Changing

// Adds plants to a pedigree, and creates it if it's new. A plant that is already there has to have
// the same origin, so that sending an old upload again can't undo a correction.
pub fn State.upload(edit self, pedigree: Name, plants: [Plant]) -> Revision fails Refusal {
  for Plant { name, origin } in plants {
    if @origin(pedigree, name) is some(recorded) and recorded != origin.value {
      fail Refusal.about(:conflict, name)
    }
  }

  if not @revisions.has(pedigree) { @revisions.insert(pedigree, 0) }
  @record(pedigree, plants)
}

// Gives new origins to plants that are already in a pedigree.
pub fn State.correct(edit self, pedigree: Name, plants: [Plant]) -> Revision fails Refusal {
  _ = @revision(pedigree)
  for plant in plants {
    if not @plants.has((pedigree, plant.name)) { fail Refusal.about(:no_such_plant, plant.name) }
  }

  @record(pedigree, plants)
}

// Every change to a plant goes through here.
fn State.record(edit self, pedigree: Name, plants: [Plant]) -> Revision fails Refusal {
  refusal.check_listed_once(plants.map(plant => plant.name))
  changed = plants.filter(plant => @origin(pedigree, plant.name) != plant.origin.value)
  if changed.is_empty() { return @revision(pedigree) }

  revision = @revision(pedigree) + 1
  @revisions.put(pedigree, revision)
  for Plant { name, origin } in changed {
    @plants.put((pedigree, name), PlantRow { origin: origin.value })
  }

  if @plants.count_under(pedigree) > max_plants_in_pedigree {
    fail Refusal { reason: :pedigree_full }
  }

  // There was no cycle before, so a new one would have to pass through a changed plant.
  _ = @trace(pedigree, changed.map(plant => plant.name))
  revision
}

// ## Reading

pub fn State.revision(self, pedigree: Name) -> Revision fails Refusal {
  @revisions.get(pedigree) else fail Refusal { reason: :no_such_pedigree }
}

pub fn State.trace(self, pedigree: Name, names: [Name]) -> Lineage fails Refusal {
  lineage.trace(names, name => @origin(pedigree, name))
}

fn State.origin(self, pedigree: Name, name: Name) -> Origin? {
  @plants.get((pedigree, name))?.origin
}
