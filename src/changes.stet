// Saves a change, and returns its pedigree's revision once it's on disk. If the change is cut
// short, this decides whether it may have been saved.
import error
import tasks
import server/rules
import ./plant { Name }
import ./protocol { Correction, Removal, Upload }
import ./refusal { Refusal }
import ./state { database, Revision, State }
import ./stops

pub fn upload(upload: Upload) -> Revision fails Refusal {
  save(upload.pedigree, state => state.upload(upload.pedigree, upload.plants))
}

pub fn correct(correction: Correction) -> Revision fails Refusal {
  plants = correction.plants.map(corrected => corrected.plant())
  save(correction.pedigree, state => state.correct(correction.pedigree, plants))
}

pub fn remove(removal: Removal) -> Revision fails Refusal {
  save(removal.pedigree, state => state.remove(removal.pedigree, removal.plants))
}

// It has a task of its own, so that after a stop there's still one to look at what was saved.
fn save(
  pedigree: Name,
  apply: pure fn(edit State) -> Revision fails Refusal uses nothing,
) -> Revision fails Refusal {
  before = database.state().revision_if_any(pedigree)
  tasks.isolated(() => change_state(apply)) catch tasks.StopReport(stop) {
    // The store reports a side effect even if it had no room to take the change.
    may_be_saved = stop.had_side_effect and not is_still_at(pedigree, before)
    fail stops.refusal_of_request(stop, may_be_saved)
  }
}

fn change_state<R: Copy + Owned>(apply: pure fn(edit State) -> R fails Refusal uses nothing) -> R
    fails Refusal {
  database.change(rules.no_caller(), (state, _) => apply(edit state)) catch error.Error(failure) {
    Log.line("can't save a change: {failure}")
    fail Refusal { reason: if failure.had_no_effect() { :unavailable } else { :outcome_unknown } }
  }
}

// It looks from inside a change, which runs after any that the store has already taken.
fn is_still_at(pedigree: Name, revision: Revision?) -> Bool {
  change_state(state => state.revision_if_any(pedigree) == revision) catch _ { false }
}
