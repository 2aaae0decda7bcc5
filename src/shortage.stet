// Paces the listeners who are waiting for room to save their next notice. A try costs as much as
// choosing the versions, so while the broker is full, only one of them makes one in each interval.
must only panic explicitly

import backoff

// The least time between two tries, whoever makes them.
const try_interval = 250ms

// Returns how long a listener waits before it asks to try again. If they all waited equally long,
// one whose choices never fit could take every try.
pub fn next_wait() -> Duration { backoff.with_jitter(1s, Random.below(1 << 30)) }

pub shared port Shortage = Pacer { may_try, record }

// `next_try` is none if the latest try found room.
pub type Pacer { next_try: MonotonicTime? = none }

pub fn Pacer.new() -> Pacer { Pacer {} }

pub fn Pacer.may_try(edit self, now: MonotonicTime) -> Bool {
  due = @next_try else return true
  if now < due { return false }
  @next_try = now + try_interval
  true
}

pub fn Pacer.record(edit self, now: MonotonicTime, had_room: Bool) {
  @next_try = if had_room { none } else { now + try_interval }
}

test "while there's no room, one listener tries in each interval, and afterward they all may" {
  start = Clock.monotonic()
  var pacer = Pacer()
  pacer.record(start, had_room: false)
  expect not pacer.may_try(start + try_interval / 2)

  later = start + try_interval
  expect pacer.may_try(later) and not pacer.may_try(later)
  pacer.record(later, had_room: true)
  expect pacer.may_try(later) and pacer.may_try(later)
}
