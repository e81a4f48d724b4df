// What a connection shares with the calls that are open on it. Only the connection's own task
// writes to the socket, so every reply goes through the outbox here, and is sent in the order it's
// posted.
must only panic explicitly

import tasks { Notify }
import ./protocol { CallId, PairCount, Question }

// Each kind has its own limit, so that searches can't crowd out questions about one pair.
const max_open_kinships = 256
const max_open_searches = 16

// Calls wait while this much is unsent, so that a reply never queues behind much of a search's.
const max_backlog = 16 << 10

pub shared port Session = SessionState {
  open,
  next_to_start,
  cancel,
  close,
  is_open,
  has_open_calls,
  is_canceled,
  ask_for_more,
  wants_more,
  end_input,
  has_input_ended,
  post,
  has_output,
  has_room,
  take_output,
  signals,
}

pub data Call { id: CallId, question: Question }

pub data Signals {
  call_opened: Notify,
  call_changed: Notify,  // Each call waits on the key that its id derives from this.
  output_posted: Notify,
  output_taken: Notify,
}

data OpenCall {
  is_search: Bool,     // or a plan, which counts as one
  pairs_wanted: Int?,  // in all, or none for as many as there are
  is_canceled: Bool = false,
}

pub type SessionState {
  calls: Map<CallId, OpenCall> = Map(),
  unstarted: Deque<Call> = Deque(),
  outbox: Text = "",
  is_reading: Bool = true,
  keys: Signals,
}

pub fn new() -> SessionState {
  keys = Signals {
    call_opened: Notify.new(),
    call_changed: Notify.new(),
    output_posted: Notify.new(),
    output_taken: Notify.new(),
  }

  SessionState { keys }
}

fn SessionState.signals(self) -> Signals { @keys }

// ## Calls

// Returns false if too many calls are open.
fn SessionState.open(edit self, take call: Call) -> Bool {
  is_search = call.question is :search(_) | :plan(_)
  max_open = if is_search { max_open_searches } else { max_open_kinships }
  if @calls.count((_, other) => other.is_search == is_search) >= max_open { return false }

  pairs_wanted: Int? = if call.question is :search(search) { search.count } else { none }
  @calls[call.id] = OpenCall { is_search, pairs_wanted }
  @unstarted.push_back(call)
  @keys.call_opened.wake_all()
  true
}

fn SessionState.next_to_start(edit self) -> Call? { @unstarted.pop_front() }

// The call may have ended while the request was on its way, so an unknown id isn't an error.
fn SessionState.cancel(edit self, id: CallId) {
  edit call = @calls.get(id) else return
  call.is_canceled = true
  @keys.call_changed.derive(id).wake_all()
}

// The id is free again by the time the client reads the last line.
fn SessionState.close(edit self, id: CallId, last_line: Str) {
  @calls.swap_remove(id)
  @post(last_line)
}

fn SessionState.is_open(self, id: CallId) -> Bool { @calls.has(id) }

fn SessionState.has_open_calls(self) -> Bool { not @calls.is_empty() }

fn SessionState.is_canceled(self, id: CallId) -> Bool { @calls.get(id)?.is_canceled == true }

// ## Pausing a search

// As with `cancel`, an unknown id isn't an error.
fn SessionState.ask_for_more(edit self, id: CallId, count: PairCount) {
  edit call = @calls.get(id) else return
  wanted = call.pairs_wanted else return
  call.pairs_wanted = wanted.checked_add(count)  // A sum that overflows covers every pair.
  @keys.call_changed.derive(id).wake_all()
}

fn SessionState.wants_more(self, id: CallId, pairs_sent: Int) -> Bool {
  call = @calls.get(id) else panic("a search is open while it runs")
  wanted = call.pairs_wanted else return true
  pairs_sent < wanted
}

fn SessionState.end_input(edit self) {
  @is_reading = false
  for id, _ in @calls { @keys.call_changed.derive(id).wake_all() }
}

fn SessionState.has_input_ended(self) -> Bool { not @is_reading }

// ## The outbox

fn SessionState.post(edit self, lines: Str) {
  @outbox.add(lines)
  @keys.output_posted.wake_all()
}

fn SessionState.has_output(self) -> Bool { not @outbox.is_empty() }

fn SessionState.has_room(self) -> Bool { @outbox.size < max_backlog }

fn SessionState.take_output(edit self) -> Text {
  @keys.output_taken.wake_all()
  replace(edit @outbox, "")
}
