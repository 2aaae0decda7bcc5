// Sends a learner's notices on one connection, and waits for the next.
import tasks
import server/listener
import server/rules
import ./people { Person }
import ./protocol
import ./shortage
import ./state { database, NoticeId, Outgoing }
import ./word_table { WordTable }

pub type Feed {
  sent: NoticeId = 0,        // The latest notice that was sent on this connection.
  lacks_room: Bool = false,  // Whether its next notice is waiting for room to save the choice.
}

pub fn Feed.new() -> Feed { Feed {} }

// Sends some of the notices that are due.
pub fn Feed.send_due(
  edit self,
  edit connection: listener.Connection,
  learner: Person,
  table: WordTable,
) {
  batch = @next_batch(learner, table)
  @lacks_room = batch is none
  for outgoing in batch else [] {
    connection.send(protocol.announce(outgoing).line())
    connection.mark_idle()
    @sent = outgoing.id
  }
}

// Returns none if the next notice has to wait for room. This reads only what's on disk, so a crash
// can't undo a choice that has been sent.
fn Feed.next_batch(self, learner: Person, table: WordTable) -> List<Outgoing>? {
  // Saved choices go out first, since there may be no room to save any more.
  saved = database.state().outgoing(learner, @sent)
  if not saved.is_empty() or not database.state().needs_choices(learner) { return saved }

  has_saved = shortage.try_saving(is_retry: @lacks_room, () => {
    database.change(rules.no_caller(), (state, _) => state.make_choices(learner, table))
  })

  if has_saved { database.state().outgoing(learner, @sent) } else { none }
}

// Returns none if a notice is due first, or it's time to look for room again.
pub fn Feed.read_line_until_due(
  self,
  edit connection: listener.Connection,
  learner: Person,
) -> List<u8>? {
  // A notice that lacks room is still due, so a watch would end the wait at once.
  if @lacks_room {
    return read_line_within(edit connection, shortage.next_wait())
  }

  news = database.watch(state => state.has_news(learner, @sent))
  connection.read_line_or(protocol.max_line_size, news.key, () => news.is_due())
}

// Returns none if the time passes first. Any part of a line is kept for the next read.
fn read_line_within(edit connection: listener.Connection, time: Duration) -> List<u8>? {
  timer = tasks.Notify.new()
  deadline = Clock.monotonic() + time
  tasks.cancel_when(
    () => connection.read_line_or(
      protocol.max_line_size,
      timer,
      () => Clock.monotonic() >= deadline,
    ),
    // The timer loops so that it never ends first. That would cancel the read, and a canceled read
    // ends the connection.
    () => while tasks.sleep(time) is :woke { timer.wake_all() },
  )
}
