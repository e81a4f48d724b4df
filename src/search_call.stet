// Streams a search's pairs to its client, and pauses when the client has had as many as it wants.
import tasks
import server/saved_state
import ./protocol { CallId, SearchProgress, SearchQuestion }
import ./refusal
import ./replies { Outcome, post, post_pairs, wait_for_room }
import ./search { Brief, Search, Suggestion }
import ./session { Session }
import ./snapshot { Snapshot }
import ./state { State }
import ./turns { Canceled }

pub fn work_out(id: CallId, question: SearchQuestion) -> Outcome {
  // The search is the one that was asked for, among the plants as they were saved.
  claim before stream_pairs(to, search, snapshot) {
    to == id
      and identical(search.brief, Brief {
        ancestry: snapshot.ancestry,
        candidates: question.candidates,
        limit: question.below,
      })
      and snapshot.is_for(question.pedigree, question.candidates.map(candidate => candidate.name))
      and any saved_state.Database<State>.state(_) returned state { snapshot.is_at(state) }
  }

  claim if succeeds {
    stream_pairs.calls.size == 1
      and result.reply is :done(progress)
      and every stream_pairs(_, _, snapshot) returned pairs {
        progress.pairs == pairs and identical(result.snapshot, snapshot)
      }
  }

  names = question.candidates.map(candidate => candidate.name)
  refusal.check_listed_once(names)
  var snapshot = Snapshot.for_search_or_plan(question.pedigree, names)
  var search = Search(snapshot.ancestry, question.candidates, question.below)
  pairs = stream_pairs(id, edit search, edit snapshot)
  Outcome { reply: :done(SearchProgress { pairs, revision: snapshot.revision }), snapshot }
}

// Sends all of the search's pairs, and returns how many there were.
fn stream_pairs(id: CallId, edit search: Search, edit snapshot: Snapshot) -> Int {
  proved require search.offered.is_empty()
  claim if succeeds {
    (old search).brief.is_answered_by(search.offered) and result == search.offered.size
  }

  // The snapshot that's checked for corrections stays the one that the search began with.
  claim identical(snapshot.lineage, old snapshot.lineage)
  claim before post_pairs(_, _, checked) { identical(checked.lineage, old snapshot.lineage) }

  // Each turn's pairs are posted to this call, once.
  claim if succeeds { post_pairs.calls.size == find_pairs.calls.size }
  claim before post_pairs(to, posted, _) {
    to == id
      and post_pairs.calls.size + 1 == find_pairs.calls.size
      and last find_pairs(_, _, _) returned found
      and identical(found, posted)
  }

  var pairs = 0
  while not search.is_finished() {
    if not Session.wants_more(id, pairs) { pause(id, pairs, edit snapshot) }
    wait_for_room()
    found = find_pairs(id, edit search, pairs)
    post_pairs(id, found, edit snapshot)
    pairs += found.size
  }

  pairs
}

// Waits for a turn, and returns the pairs that are found in it.
fn find_pairs(id: CallId, edit search: Search, pairs_sent: Int) -> List<Suggestion> {
  claim if succeeds { search.offered == old search.offered + result }
  claim identical(search.brief, old search.brief)

  var budget = turns.wait(:searches), found = List<Suggestion>()
  while Session.wants_more(id, pairs_sent + found.size) {
    suggestion = search.next(edit budget) else break
    budget.spend(protocol.steps_to_write_pair, suggestion.kinship)
    found.push(suggestion)
  }

  found
}

// Waits until the client asks for more. A search is canceled if its client no longer can.
fn pause(id: CallId, pairs: Int, edit snapshot: Snapshot) {
  post(id, :paused(SearchProgress { pairs, revision: snapshot.revision }))
  while not Session.wants_more(id, pairs) {
    if Session.has_input_ended() or tasks.is_canceled() { fail Canceled {} }
    snapshot.wait_for_change_or(Session.signals().call_changed.derive(id))
    snapshot.check_current()
  }
}
