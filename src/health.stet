// The health check, which a monitor asks whether the database answers.
import tasks
import server/db
import server/http

pub fn add_routes(edit router: http.Router<Text>) {
  router.health("/healthz", () => is_database_up())
}

// As many as a server has connections, unless SQL_POOL is set.
const pool_size = 16

// An outage may leave the pool's connections silent for good, and it takes two seconds to give up
// on one. Tried in turn, they would keep the alarm on after the database is back, so if the first
// is slow they're all tried at once.
fn is_database_up() -> Bool {
  answers_within(1s) or tasks.map_index(pool_size, _ => answers_within(3s)).has(true)
}

fn answers_within(time: Duration) -> Bool {
  _ = tasks.limit_waits(time, () => db.one<Int>("select 1")) catch _ { return false }
  true
}
