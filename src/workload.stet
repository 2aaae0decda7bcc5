// Keeps one person's costly requests from holding up everyone else, since one core serves every
// connection. These fail only if the connection is ended meanwhile, as in a shutdown.
import cores
import server/listener
import server/slots
import ./people { Person }

// Runs `work` after any that this person's other connections asked for first.
pub fn in_turn<R, E>(person: Person, work: fn() -> R fails E) -> R fails E | listener.EndReason {
  slots.run_when_free(person.name, () => 1, forever, work) else fail listener.EndReason.aborted
}

// Runs `work` on another thread, while this core goes on serving.
pub fn off_core<R: Copy + Owned, E: Copy>(work: pure fn() -> R fails E) -> R
    fails E | listener.EndReason {
  cores.compute(work) else fail listener.EndReason.aborted
}
