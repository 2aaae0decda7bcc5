// Handles one connection. A request gets its reply only once its change is safely on disk.
import error
import json
import net
import tasks
import server/listener
import server/rules
import ./notice { Notice }
import ./people { People, Person }
import ./profile { Profile }
import ./protocol { NoticeRef, problem, Reply, Request, Subscribed, Welcome }
import ./refusal { Refusal }
import ./state { database }
import ./word_table { WordTable }

pub const options: listener.Options = listener.Options {
  files_per_connection: 0,
  memory_per_connection: 128 << 10,
  request_read_timeout: 60s,
  shutdown_timeout: 4s,
  limits: tasks.Limits { cpu: :per_slice(10s), memory: 64 * protocol.max_line_size },
}

pub fn handle_connection(edit connection: listener.Connection, people: People, table: WordTable) {
  connection.mark_idle()
  :sign_in(credentials) = protocol.parse_greeting(connection.read_line(protocol.max_sign_in_size))
    else return connection.send(problem("bad_request", "begin with a sign_in").line())
  person = people.sign_in(connection.socket, credentials.token) catch reason {
    return connection.send(problem(reason.name, reason.message).line())
  }

  connection.send(Reply.signed_in(Welcome { name: person.name }).line())
  serve_person(edit connection, person, table)
}

fn serve_person(edit connection: listener.Connection, person: Person, table: WordTable) {
  loop {
    connection.mark_idle()  // A shutdown doesn't wait for a connection that is between requests.
    line = connection.read_line(protocol.max_line_size)
    reply = respond(person, table, protocol.parse(line)) catch e {
      match e {
        Refusal(reason) => problem(reason.name, reason.message)
        // The client may be speaking another protocol, so its later lines mustn't run as requests.
        json.Error(fault) =>
          return connection.send(problem("bad_request", fault.public_message()).line())
        error.Error(failure) => return connection.send(report_unsaved(failure).line())
      }
    }

    connection.send(reply.line())
  }
}

fn respond(person: Person, table: WordTable, request: Request) -> Reply {
  match request {
    :publish(draft) => {
      notice = Notice(person.as_author() else fail Refusal.not_an_author, draft, table)
      id = database.change(rules.no_caller(), (state, _) => state.publish(notice))
      :published(NoticeRef { id })
    }
    :subscribe(preferences) => {
      profile = Profile(preferences, table)
      database.change(rules.no_caller(), (state, _) => state.subscribe(person, profile))
      :subscribed(Subscribed { ignored: profile.ignored_entries(table) })
    }
    :unsubscribe => {
      database.change(rules.no_caller(), (state, _) => state.unsubscribe(person))
      :unsubscribed
    }
  }
}

fn report_unsaved(failure: error.Error) -> Reply {
  Log.line("can't save a change: {failure}")
  problem("unavailable", "the broker can't confirm a save, so connect and try again")
}

// The listener calls this whenever a connection ends, unless handle_connection returned normally.
pub fn send_goodbye(socket: net.Conn, reason: listener.EndReason) {
  goodbye = match reason {
    :full => problem("unavailable", "the broker is full, so try again later")
    :too_long => problem("too_long", "the line is too long")
    :draining | :idle | :stopped(_) | :closed | :aborted => return
  }

  _ = Net.write(socket, goodbye.line())
}
