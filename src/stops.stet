// What a client is told when the runtime stops a task, which it mostly does for want of memory.
import net { ProcessCounters }
import serving
import tasks { StopReason, StopReport }
import ./protocol { Reply }
import ./refusal { Reason, Refusal }

// The reason for any task, unless what's special about a request or a call gives a better one.
table reason_for(cause: StopReason) -> Reason {
  :memory or :canceled or :shutdown => :unavailable
  :panic or :cpu                    => :internal_error
}

// ## A request that's being read or saved

// Unlike a call, it may have changed a pedigree by the time that it's stopped.
pub fn refusal_of_request(stop: StopReport, may_be_saved: Bool) -> Refusal {
  Refusal { reason: if may_be_saved { :outcome_unknown } else { reason_for(stop.reason) } }
}

// ## An open call

// How many tasks the server's memory limit has stopped, as opposed to their own. A StopReport only
// tells the two apart if other work holds most of the memory.
pub fn shortages() -> Int {
  ProcessCounters.count(serving.counter_id(:memory_limit_stops))
}

// Unlike a request, it can be canceled, and has a memory limit of its own to outgrow.
// `shortages_before` is what `shortages` gave as it began.
pub fn reply_to_call(stop: StopReport, shortages_before: Int) -> Reply {
  was_server_short = stop.out_of_shared_memory or shortages() > shortages_before
  match stop.reason {
    :canceled | :shutdown => :canceled
    :memory if not was_server_short => :refused(Refusal { reason: :too_large })
    :memory | :panic | :cpu => :refused(Refusal { reason: reason_for(stop.reason) })
  }
}

// ## A connection's own task

// A note outlasts the task that's stopped. It can only hold a number, which is 0 until it's set.
const activity = serving.Note.new(:connection)
const reading = 1

// For work during which no reply is half written, and no change is waiting for its reply. If it
// runs out of memory, the client can safely be told `server_full`.
pub fn while_reading<R, E>(work: fn() -> R fails E) -> R fails E { activity.during(reading, work) }

pub fn was_reading() -> Bool { activity.get() == reading }
