// Shares the core among long calculations. They run in short turns, and only one in each lane is
// ready to run at a time. So however many there are, anything else waits for only a turn or two.
import cores
import runtime
import semaphore { Semaphore }
import tasks
import server/slots
import ./effort { steps_per_turn }
import ./kinship { Budget }

pub type Lane = medium_tries | slow_kinships | searches

// The call was canceled, or its connection has ended.
pub data Canceled {}

// Waits in line, and returns how much the caller may do before it has to wait again.
pub fn wait(lane: Lane) -> Budget fails Canceled {
  woke = slots.run_when_free(lane.name, () => 1, forever, () => tasks.sleep(0s))
  if woke != :woke { fail Canceled {} }
  Budget { steps: steps_per_turn, bytes: runtime.read(:memory_left) else Int.max_value() }
}

// Each connection provides this, with one permit.
pub shared port PlaceInMediumLane = Semaphore

// A connection has one place in this lane, however many tries it's running. So a burst of questions
// takes no more turns from another connection's than one question would.
pub fn wait_as_medium() -> Budget fails Canceled | tasks.CancelReason {
  claim before wait(lane) { lane is :medium_tries }
  claim never uses tasks except [
    semaphore.with_permit,
    PlaceInMediumLane.handle,
    wait,
    slots.Slots.leave,
  ]

  semaphore.with_permit(PlaceInMediumLane, () => wait(:medium_tries))
}

pub const steps_per_pace = 2  // so that a turn of tracing is about as long as one of arithmetic

// Spreads the trace of a medium try over turns.
pub data Pacer { budget: Budget = Budget { steps: 0 } }

pub fn Pacer.step(edit self) {
  if @budget.is_spent() { @budget = wait_as_medium() }
  @budget.steps -= steps_per_pace
}

// Runs work that takes a helper thread, once that would still leave one free. The searches trace
// their plants this way, so that a kinship question's trace doesn't wait behind all of theirs.
pub fn leaving_a_helper<R, E>(work: fn() -> R fails E) -> R fails E | Canceled {
  slots.run_when_free("helpers", () => max(cores.count() - 1, 1), forever, work)
    else fail Canceled {}
}
