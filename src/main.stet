// A mountain rescue log on Postgres. Any number of copies can share the database.
// NOTES.md lists what must always hold, and README.md says what makes sure of it.

import cores
import keys
import settings
import system
import server/config
import server/db { Db, Tx }
import server/http
import ./access { Coordinator, Member, Role }
import ./accounts
import ./calls
import ./coordination
import ./corrections
import ./database
import ./descriptions
import ./health
import ./incident { Incident }
import ./incident_tasks
import ./log
import ./moves
import ./store
import ./teams
import ./view

// Whichever route asks for one of these, its caller was let in as a coordinator.
claim before Incident.merged_with(_, _, _) inside db.change { Coordinator.admit returned _ }
claim before Incident.separated(_, _, _) inside db.change { Coordinator.admit returned _ }
claim before Incident.withdraw(_, _) inside db.change { Coordinator.admit returned _ }
claim before Incident.set_leader(_, _) inside db.change { Coordinator.admit returned _ }
claim before Incident.set_urgency(_, _) inside db.change { Coordinator.admit returned _ }
claim before Incident.correct_caller(_, _, _) inside db.change { Coordinator.admit returned _ }
claim before Incident.reopen(_) inside db.change { Coordinator.admit returned _ }

claim before Incident.confirm(_, pair) inside db.change {
  any Coordinator.admit returned coordinator { pair.confirmed_by == coordinator.id }
}

claim before Incident.correct_description(_, _, _, _, is_by_coordinator) inside db.change {
  any Member.admit returned member { is_by_coordinator == member.is_coordinator }
}

// A report is only overwritten once a correction has been recorded with all that changes in it, and
// its phone number only by a coordinator.
claim before store.save_report(_, report) inside db.change {
  any store.find_report(_, _) returned was {
    was.id == report.id
      and (was.phone == report.phone or Coordinator.admit returned _)
      and any corrections.record(_, _, new) returned _ {
        new.call_id == was.id and every change in was.changes_to(report) { new.changes.has(change) }
      }
  }
}

// Only these routes change a call's number or its caller, so their claims cover every such change.
claim never uses store.save_report except [calls.correct_call, calls.correct_caller]
claim never uses Incident.correct_caller except [calls.correct_caller]

// Only these routes make a move, so their claims about the log cover every one.
claim never uses Incident.with_moved except [moves.move_deployment, moves.move_task]

// Loading a closed incident calls `close` too, so this one is about what's saved.
claim before store.save(_, loaded, saved) inside db.change {
  if saved.any(one => one.is_closed) and not loaded.all(one => one.is_closed) {
    Coordinator.admit returned _
  }
}

// No route leaves out the lock that keeps changes from deadlocking, for any incident that it loads.
claim before store.save(_, _, _) inside db.change {
  store.lock returned _ and every store.load(_, call_id) returned _ {
    any store.lock(_, locked) returned _ { locked.has(call_id) }
  }
}

fn add_routes(edit router: http.Router<Text>) {
  accounts.add_routes(edit router)
  calls.add_routes(edit router)
  coordination.add_routes(edit router)
  corrections.add_routes(edit router)
  descriptions.add_routes(edit router)
  health.add_routes(edit router)
  incident_tasks.add_routes(edit router)
  log.add_routes(edit router)
  moves.add_routes(edit router)
  teams.add_routes(edit router)
  view.add_routes(edit router)
}

// HOSTS lists the names that the server answers to, and DATABASE_URL names the database.
fn main() {
  system.private_file_modes()  // so that this machine's other users can't read what it saves
  host = settings.host("HOST") else "127.0.0.1"
  port = settings.port("PORT") else 8080
  admin_token = Keys.get("ADMIN_TOKEN") else fail config.invalid("ADMIN_TOKEN", "it isn't set")
  if not keys.has_min_size(admin_token, 16) {
    fail config.invalid("ADMIN_TOKEN", "it's under 16 bytes, so it could be guessed")
  }

  // The largest incident needs a good part of the usual 250 ms of CPU time, so this leaves room.
  http_config = http.Config { max_body: 65_536, cpu: 2s, staff_role: Int(Role.admin) }

  // Check the settings first, since a migration can't be undone.
  http_config.validate(host)

  // Transactions behave as if they ran one at a time, across all copies of the server. So what a
  // handler has checked is still true when it commits.
  var opened = db.open_from_settings(db.all_serializable())
  opened.migrate<database.Migrations>()

  // The cores share what's created above, and the database's connections.
  cores.each(config.core_count(port), _ => {
    with Db = opened {
      http.serve(
        host,
        port,
        http_config,
        request => access.sign_in(request, admin_token),
        http.json_errors,
        add_routes,
      )
    }
  })
}
