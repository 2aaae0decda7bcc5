// Saves changes in a broker whose memory or disk may be full. One that adds data has to wait for
// room, and one that frees room mustn't.
must only panic explicitly

import backoff
import error
import tasks
import server/listener
import server/rules
import ./refusal { Refusal }
import ./state { database, State }

// The store reports failures by HTTP's statuses, and gives this one for both memory and the disk.
const insufficient_storage = 507

fn is_for_lack_of_room(failure: error.Error) -> Bool {
  failure.status == insufficient_storage and failure.had_no_effect()
}

// ## Freeing room

// Saves a change that frees room, and so may use the store's reserve. It's tried a few times, since
// it fails along with any other change in the same write that doesn't fit.
pub fn save_removal(remove: pure fn(edit State) fails Refusal) {
  var retries = backoff.Backoff.new()
  loop {
    return database.change(rules.no_caller(), (state, tx) => {
      tx.allow_when_full()
      remove(edit state)
    }) catch error.Error(failure) {
      if is_for_lack_of_room(failure) and retries.wait() { continue }
      fail failure
    }
  }
}

// ## Waiting for room
//
// A listener's try costs as much as choosing its versions. So while the broker is full, only one of
// those who are waiting makes one in each interval.

// The least time between two retries, whoever makes them.
const try_interval = 250ms

// Returns false if there was no room, or this is a retry and its turn hasn't come.
pub fn try_saving(is_retry: Bool, save: concurrent fn() fails error.Error) -> Bool {
  if is_retry and not Shortage.may_try(Clock.monotonic()) { return false }
  had_room = finds_room(save)
  Shortage.record(Clock.monotonic(), had_room)
  had_room
}

// The work is isolated because, once memory is full, even measuring a long notice can get its task
// stopped.
fn finds_room(save: concurrent fn() fails error.Error) -> Bool {
  tasks.isolated(save) catch e {
    match e {
      error.Error(failure) => if not is_for_lack_of_room(failure) { fail failure }
      tasks.StopReport(stop) => if not stop.out_of_shared_memory {
        fail listener.EndReason.stopped(stop.reason)
      }
    }

    return false
  }

  true
}

// Returns how long a listener waits before it asks to try again. If they all waited equally long,
// one whose choices never fit could take every try.
pub fn next_wait() -> Duration { backoff.with_jitter(1s, Random.below(1 << 30)) }

pub shared port Shortage = Pacer { may_try, record }

// `next_try` is none if the latest try found room.
pub type Pacer { next_try: MonotonicTime? = none }

pub fn Pacer.new() -> Pacer { Pacer {} }

fn Pacer.may_try(edit self, now: MonotonicTime) -> Bool {
  due = @next_try else return true
  if now < due { return false }
  @next_try = now + try_interval
  true
}

fn Pacer.record(edit self, now: MonotonicTime, had_room: Bool) {
  @next_try = if had_room { none } else { now + try_interval }
}

test "while there's no room, one listener tries in each interval, and afterward they all may" {
  start = Clock.monotonic()
  var pacer = Pacer()
  pacer.record(start, had_room: false)
  expect not pacer.may_try(start + try_interval / 2)

  later = start + try_interval
  expect pacer.may_try(later) and not pacer.may_try(later)
  pacer.record(later, had_room: true)
  expect pacer.may_try(later) and pacer.may_try(later)
}
