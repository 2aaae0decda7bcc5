// Handles one connection. A request gets its reply only once its change is safely on disk.
import error
import json
import net
import tasks
import server/listener
import server/rules
import server/saved_state
import ./feed { Feed }
import ./notice { Correction, Draft, Notice }
import ./people { Author, People, Person }
import ./places { Places }
import ./preview { Preview, Trial }
import ./profile { Preferences, Profile }
import ./protocol { NoticeRef, problem, Reply, Request, Subscribed, Welcome }
import ./refusal { Refusal }
import ./shortage
import ./state { database, NoticeId, State }
import ./word_table { WordTable }
import ./workload { in_turn, off_core }

// A request of up to this size takes so little of the core that 20 at once delay nobody.
const max_small_request_size = 16 << 10

pub const options: listener.Options = listener.Options {
  files_per_connection: 0,
  memory_per_connection: 128 << 10,
  idle_timeout: 5m,
  request_read_timeout: 60s,
  shutdown_timeout: 4s,
  // After one large request, the queue let in only 50 clients a second, even on an idle broker. A
  // new client only signs in, which is cheap, and a whole office may connect at once.
  queues_new_callers: false,
  limits: tasks.Limits { cpu: :per_slice(10s), memory: 64 * protocol.max_line_size },
}

// A connection that has signed in.
type Session {
  person: Person,
  table: read WordTable,
  is_receiving: Bool = false,
  feed: Feed = Feed(),
}

pub fn handle_connection(edit connection: listener.Connection, people: People, table: WordTable) {
  connection.mark_idle()
  :sign_in(credentials) = protocol.parse_greeting(connection.read_line(protocol.max_sign_in_size))
    else return connection.send(problem("bad_request", "begin with a sign_in").line())
  person = people.sign_in(connection.socket, credentials.token) catch reason {
    return connection.send(problem(reason.code, reason.message).line())
  }

  // The place is held until this function ends.
  _place = Places.claim_place(person) else {
    reply = problem("too_many_connections", "you have too many connections, so close one first")
    return connection.send(reply.line())
  }

  connection.send(Reply.signed_in(Welcome { name: person.name }).line())
  var session = Session { person, table }
  session.serve(edit connection)
}

fn Session.serve(edit self, edit connection: listener.Connection) fails listener.EndReason {
  loop {
    @take_turn(edit connection) catch e {
      match e {
        listener.EndReason(reason) => fail reason
        Refusal(reason) => connection.send(problem(reason.name, reason.message).line())
        // The client may be speaking another protocol, so its later lines mustn't run as requests.
        json.Error(fault) =>
          return connection.send(problem("bad_request", fault.public_message()).line())
        error.Error(failure) => {
          Log.line("can't save a change: {failure}")
          reply =
            problem("unavailable", "the broker can't confirm a save, so connect and try again")
          return connection.send(reply.line())
        }
      }
    }
  }
}

// Sends some of the notices that are due, and answers a request if one comes before more are due.
fn Session.take_turn(edit self, edit connection: listener.Connection) {
  if @is_receiving { @feed.send_due(edit connection, @person, @table) }

  connection.mark_idle()  // A shutdown doesn't wait for a connection that is between requests.
  line = @next_line(edit connection) else return
  reply = if line.size <= max_small_request_size {
    @respond(protocol.parse(line))
  } else {
    in_turn(copy @person, () => @respond(off_core(() => protocol.parse(line))))
  }

  connection.send(reply.line())
}

// Returns none if it's time to send notices instead.
fn Session.next_line(self, edit connection: listener.Connection) -> List<u8>? {
  // A learner may only listen. TCP keepalive drops one that has gone.
  connection.idle_timeout = if @is_receiving { forever } else { options.idle_timeout }
  if @is_receiving { return @feed.read_line_until_due(edit connection, @person) }
  connection.read_line(protocol.max_line_size)
}

// The listener calls this whenever a connection ends, unless handle_connection returned normally.
pub fn send_goodbye(socket: net.Conn, reason: listener.EndReason) {
  goodbye = match reason {
    :full => problem("unavailable", "the broker is full, so try again later")
    :too_long => problem("too_long", "the line is too long")
    :draining | :idle | :stopped(_) | :closed | :aborted => return
  }

  _ = Net.write(socket, goodbye.line())
}

// ## Requests

fn Session.respond(edit self, request: Request) -> Reply {
  // What's saved is what this request asked for, and it's saved for the person who signed in.
  claim before State.publish(_, notice) {
    (old @person).is_author
      and request is :publish(draft)
      and any Notice.new(author, from, _) returned made {
        author.name == (old @person).name and from == draft and identical(made, notice)
      }
  }

  claim before State.correct(_, author, saved, _) {
    (old @person).is_author
      and author.name == (old @person).name
      and request is :correct(asked)
      and saved == asked
  }

  // A correction is only confirmed once the state has taken it, and with the id that it gave.
  claim if succeeds and request is :correct(_) {
    result is :corrected(told) and any State.correct returned id { id == told.id }
  }

  claim before State.subscribe(_, learner, profile) {
    learner == old @person
      and request is :subscribe(wanted)
      and any Profile.new(from, _) returned made {
        identical(from, wanted) and identical(made, profile)
      }
  }

  claim before State.unsubscribe(_, learner) { learner == old @person and request is :unsubscribe }
  claim before State.acknowledge(_, learner, id) {
    learner == old @person
      and (request is :unsubscribe or request is :ack(received) and id <= received.id)
  }

  // A large ack may take several steps, but it's only confirmed once it has been made in full.
  claim if succeeds and request is :ack(received) { Session.save_ack(id: received.id) returned _ }

  // Only an author gets a preview, and it's of what they sent.
  claim if succeeds and request is :preview(trial) {
    (old @person).is_author
      and result is :previewed(shown)
      and any Preview.new(_, from, _) returned made {
        identical(from, trial) and identical(made, shown)
      }
  }

  // An author's preview is refused only if `Preview.new` refuses it.
  claim if fails and request is :preview(_) and (old @person).is_author {
    Preview.new failed _ or fails listener.EndReason(_)
  }

  // **The harm:** a preview changes nothing, and can't depend on any real subscriber.
  claim if request is :preview(_) {
    identical(self, old self)
      and saved_state.Database.change never called
      and saved_state.Database.state never called
  }

  // **The harm:** a refused request neither starts nor stops this connection's notices.
  claim if fails { identical(self, old self) }

  match request {
    :publish(draft) => @publish(draft)
    :correct(correction) => @correct(correction)
    :preview(trial) => @preview(trial)
    :subscribe(preferences) => @subscribe(preferences)
    :resume => @resume()
    :ack(received) => @ack(received)
    :unsubscribe => @unsubscribe()
  }
}

// ## Authors' requests

fn Session.author(self) -> Author fails Refusal {
  @person.as_author() else fail Refusal.not_an_author
}

// A draft's words are found before the change, so that other saves don't wait for that, and so that
// `no_words` doesn't depend on a working disk.
fn Session.publish(self, draft: Draft) -> Reply {
  author = @author()
  notice = Notice(author, draft, @table) catch refusal {
    // A new table may leave a retry no word, and then it never reaches `State.publish`. So this
    // asks what that would have. The answer can't go stale, since a notice is never changed.
    earlier = database.state().published_id(author.name, draft) else fail refusal
    return :published(NoticeRef { id: earlier })
  }

  id = database.change(rules.no_caller(), (state, _) => state.publish(notice))
  :published(NoticeRef { id })
}

fn Session.correct(self, correction: Correction) -> Reply {
  author = @author()
  id = database.change(rules.no_caller(), (state, _) => state.correct(author, correction, @table))
  :corrected(NoticeRef { id })
}

fn Session.preview(self, trial: Trial) -> Reply {
  author = @author()
  :previewed(off_core(() => Preview(author, trial, @table)))
}

// ## Learners' requests

fn Session.subscribe(edit self, preferences: Preferences) -> Reply {
  (profile, ignored) = off_core(() => {
    made = Profile(preferences, @table)
    unused = made.ignored_entries(preferences, @table)
    (made, unused)
  })

  database.change(rules.no_caller(), (state, _) => state.subscribe(@person, profile))
  @is_receiving = true
  :subscribed(Subscribed { ignored })
}

fn Session.resume(edit self) -> Reply {
  if not database.state().is_subscribed(@person) { fail Refusal.not_subscribed }
  @is_receiving = true
  :resumed
}

fn Session.ack(self, received: NoticeRef) -> Reply {
  @shorten_backlog(received.id)
  @save_ack(received.id)
  :acked(received)
}

fn Session.unsubscribe(edit self) -> Reply {
  @shorten_backlog(none)
  shortage.save_removal(state => state.unsubscribe(@person))
  @is_receiving = false
  :unsubscribed
}

// Acknowledges the start of a backlog in steps, until the rest up to `id` fits in one change.
fn Session.shorten_backlog(self, id: NoticeId?) {
  claim before State.acknowledge(_, learner, step) {
    learner == @person and (id is not some(last) or step < last)
  }

  while database.state().partial_ack(@person, id) is some(step) { @save_ack(step) }
}

fn Session.save_ack(self, id: NoticeId) {
  claim before State.acknowledge(_, learner, saved) { learner == @person and saved == id }

  shortage.save_removal(state => state.acknowledge(@person, id))
}
