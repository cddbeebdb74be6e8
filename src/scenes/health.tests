// What /healthz says as the database fails and comes back.
import keys
import tasks
import server/scenarios {
  PeerResponse, anonymous, becomes_true, set_peer, silence_connections, wait,
}
import ../main { test_keys, with_staff }
import ./helpers { call }

with scenarios
with Keys, keys.KeyChecks = test_keys()

// Whether /healthz answers with this status within ten seconds, counting the time that it takes.
fn health_becomes(status: Int) -> Bool {
  began = Clock.monotonic()
  becomes_true(10s, () => anonymous().get("/healthz").status() == status)
    and Clock.monotonic() - began <= 10s
}

test "the health check fails while the database is down, and passes once it's back" {
  with_staff((dora, _) => {
    expect anonymous().get("/healthz").status() == 200
    set_peer("sql", :down)
    expect health_becomes(503)
    set_peer("sql", :ok)
    expect health_becomes(200) and call(dora).status() == 201
  })
}

test "the health check follows the database, however it fails and for however long" {
  set_time_limit(2m)
  (fault, outage) = (each(PeerResponse.down, :stall, :drop, :slow(1m)), each(0s, 30s))
  with_staff((dora, _) => {
    for _ in 0..2 {
      // These leave connections open.
      expect tasks.map_index(8, _ => dora.get("/incidents").status()).all(status => status == 200)
      expect anonymous().get("/healthz").status() == 200

      set_peer("sql", fault)
      expect health_becomes(503)
      expect not becomes_true(outage, () => anonymous().get("/healthz").status() != 503)
      set_peer("sql", :ok)
      expect health_becomes(200) and call(dora).status() == 201
    }
  })
}

test "the health check passes after a failover, though the pool's connections are dead" {
  with_staff((dora, _) => {
    expect tasks.map_index(32, _ => dora.get("/incidents").status()).all(status => status == 200)
    silence_connections("sql")
    wait(each(0s, 5s))

    // A monitor may not ask again for a while, so it's the first answer that counts.
    began = Clock.monotonic()
    expect anonymous().get("/healthz").status() == 200 and Clock.monotonic() - began <= 5s
    expect call(dora).status() == 201
  })
}
