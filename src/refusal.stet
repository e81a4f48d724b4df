// Why a call ended without its answer.
import ./plant { Name }

pub data Refusal { reason: Reason, plants: List<Name>? = none, detail: Text? = none }

pub type Reason =
  | invalid           // The request is malformed, as `detail` explains.
  | no_such_pedigree  // Nothing has been uploaded under that name.
  | no_such_plant     // The plant in `plants` isn't in the pedigree.
  | listed_twice      // The request lists the plant in `plants` more than once.
  | conflict          // An upload gives the plant in `plants` another origin than it has.
  | own_ancestor      // Each of `plants` would come from the next, and the last from the first.
  | still_needed      // The second of `plants` would stay, and comes from the first.
  | pedigree_full     // The pedigree would have too many plants.
  | cannot_fix        // A plan can't have the fixed cross in `plants`. `detail` is an Obstacle.
  | too_many_calls    // The connection has too many calls of this kind open.
  | too_large         // The answer needs more memory than the server can give one call.
  | internal_error    // The server has a bug, which it has logged.
  | unavailable       // The server is short of memory or disk, and nothing was changed.
  | outcome_unknown   // The change was cut short, as by the disk, and may have been saved.

// Why a cross can't be added to a plan. If several apply, the first is given.
pub type Obstacle =
  | not_a_candidate  // One of the two isn't a candidate, and nor is any clone of it.
  | same_plant       // They're one plant, or clones.
  | too_related      // Their kinship isn't below the limit.
  | barred           // The pair is barred.
  | repeated         // The plan already has this cross.
  | uses             // One of the two is already in as many crosses as it may be.
  | family_uses      // A family would fill more places than it may.

pub fn Refusal.about(reason: Reason, name: Name) -> Refusal { Refusal { reason, plants: [name] } }

pub fn check_listed_once(names: [Name]) fails Refusal {
  claim succeeds == every i in 0..names.size {
    every earlier in 0..i { names[earlier] != names[i] }
  }

  var seen = Set<Name>()
  for name in names {
    if not seen.add(name) { fail Refusal.about(:listed_twice, name) }
  }
}
