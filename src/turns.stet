// The writes that a block can hold up take turns at the database.
//
// Each keeps a connection while it waits for the block. If they took them all, polls would wait
// too, since signing in with a key sometimes writes.
import error
import settings
import server/db { Tx }
import server/marks
import server/slots

// How many of those writes this copy of the server runs at once.
pub type AtOnce { count: Int }

// Transactions can use all but two of the pool's connections, and these writes get half of those.
pub fn AtOnce.from_settings() -> AtOnce {
  connections = settings.int("SQL_POOL", min: 1) else 16
  AtOnce { count: max((connections - 2) / 2, 1) }
}

// Fails with 503 if the request runs out of time before its turn comes.
pub fn run<R, E>(write: fn() -> R fails E) -> R {
  slots.run_when_free("writes", () => settings.Given<AtOnce>.get().count, forever, write)
    else fail error.unavailable("a write ran out of time as it waited for its turn")
}

pub fn transaction<R, E>(change: marks.Change<Tx, R, E>) -> R { run(() => db.transaction(change)) }
