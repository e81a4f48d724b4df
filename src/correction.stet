// A plant as a correction gives it. That replaces its whole origin, so unlike in an upload, no
// parent may be left out, or a recorded one would become unknown by accident.
import format { Flat }
import json { Json }
import ./plant { Clone, Cross, Name, Origin, Plant, Selfed }

// A name or null. A `Name?` field could also be missing.
pub data StatedParent { name: Name? }

pub StatedParent is StandIn {
  fn stand_in(self) -> Name? { @name }

  fn from_stand_in(take name: Name?) -> StatedParent? { StatedParent { name } }
}

pub type StatedOrigin = founder | cross(StatedCross) | selfed(StatedSelfed) | clone(Clone)

pub StatedOrigin is Json { tag = :member("origin") }

pub data StatedCross { seed: StatedParent, pollen: StatedParent }
pub data StatedSelfed { parent: StatedParent }

pub data CorrectedPlant is Json { name: Name, origin: Flat<StatedOrigin> }

pub fn CorrectedPlant.plant(self) -> Plant {
  origin: Origin = match @origin.value {
    :founder => :founder
    :cross(cross) => :cross(Cross { seed: cross.seed.name, pollen: cross.pollen.name })
    :selfed(selfed) => :selfed(Selfed { parent: selfed.parent.name })
    :clone(clone) => :clone(clone)
  }

  Plant { name: @name, origin: Flat(origin) }
}
