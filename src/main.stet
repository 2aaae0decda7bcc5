// A broker that sends each learner the hardest version of a notice that they can read. README.md
// describes its protocol.
import cli
import io
import net
import system
import tasks
import server/config
import server/listener
import server/saved_state
import ./people { People }
import ./places { Places, Register }
import ./shortage { Pacer, Shortage }
import ./state { database, State }
import ./table_csv
import ./talk
import ./word_table { WordTable }

// The claims on `respond` cover every publication, correction, subscription and ack.
claim never uses State.publish except [talk.Session.respond]
claim never uses State.correct except [talk.Session.respond]
claim never uses State.subscribe except [talk.Session.respond]
claim never uses State.unsubscribe except [talk.Session.respond]
claim never uses State.acknowledge except [talk.Session.respond]

data Options is cli.Cli {
  listen: net.Address,  // where clients connect
  words: cli.File,      // the table of word forms, as CSV
  people: cli.File,     // who may sign in, with a name, a role and a token on each line
  data: cli.File,       // the folder that holds the notices and subscriptions
}

fn load_table(file: Path) -> WordTable {
  table_csv.parse(io.read_text(file)) catch table_csv.BadTable(fault) {
    fail config.exit_error(2, "line {fault.line} of the word table: {fault.reason}")
  }
}

fn serve(address: net.Address, staff: People, table: WordTable) {
  has_listened = listener.serve(
    address.host,
    address.port,
    talk.options,
    port => Console.line("listening on {address.line_with_port(port)}"),
    connection => talk.handle_connection(edit connection, staff, table),
    talk.send_goodbye,
  )
  if not has_listened { tasks.quit(1) }
}

fn main() {
  system.private_file_modes()  // so that this machine's other users can't read what it saves
  options = cli.read<Options>("notices")
  staff = people.load(options.people.path())
  table = load_table(options.words.path())
  with saved_state.Store = database.open_in(options.data.path()),
      Places = Register(),
      Shortage = Pacer() {
    database.upkeep().run(() => serve(options.listen, staff, table))
  }
}
