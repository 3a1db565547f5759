// Follows email sequences into the ones that they hand prospects to or start, and keeps a sequence
// from launching if that would flood someone. Any number of copies can share the database. NOTES.md
// lists the rules that must always hold.

import cores
import keys
import settings
import system
import server/config
import server/db { Db, Tx }
import server/http
import ./access { Credential, Role }
import ./accounts
import ./database
import ./launches
import ./live
import ./policy
import ./sequences

// Whichever route launches, resumes or sets the cap, the gate was given all that the same
// transaction last found live.
claim before live.launch(_, _, cleared) inside db.change {
  last live.load(_) returned current and current.would_become(cleared.sequences, cleared.cap)
}

claim before live.resume(_, _, cleared) inside db.change {
  last live.load(_) returned current and current.would_become(cleared.sequences, cleared.cap)
}

claim before live.set_cap(_, _, cleared) inside db.change {
  last live.load(_) returned current and cleared.sequences == current.sequences
}

// Only these write what's live or the cap, and each reads back what it saved.
claim never uses access.launches_for_reviewer except [live.launch, live.resume, live.stop]
claim never uses access.stopped_for_reviewer except [live.launch, live.resume, live.stop]
claim never uses access.policy_for_reviewer except [live.set_cap]

const max_search_time = 20s

fn add_routes(edit router: http.Router<Credential>) {
  // Every write is safe to repeat as it is.
  router.ignore_idempotency_keys()

  accounts.add_routes(edit router)
  sequences.add_routes(edit router)

  // These read all that's live, and a write has to check it inside its own transaction. Searching
  // strands at the quota takes up to 250 MB, or 400 MB under a cap of over 65,535.
  router.with(http.Options { cpu: max_search_time, memory: 1 << 30 }, group => {
    launches.add_routes(edit group)
    policy.add_routes(edit group)
  })

  router.health("/healthz", () => true)
}

// HOSTS lists the names that the server answers to, and DATABASE_URL names the database.
fn main() {
  system.private_file_modes()  // so that this machine's other users can't read what it saves
  host = settings.host("HOST") else "127.0.0.1"
  port = settings.port("PORT") else 8080
  admin_token = Keys.get("ADMIN_TOKEN") else fail config.invalid("ADMIN_TOKEN", "it isn't set")
  if not keys.has_min_size(admin_token, 16) {
    fail config.invalid("ADMIN_TOKEN", "it's under 16 bytes, so it could be guessed")
  }

  http_config = http.Config { max_body: 1 << 20, staff_role: Int(Role.reviewer) }

  // Check the settings first, since a migration can't be undone.
  http_config.validate(host)

  // Transactions behave as if they ran one at a time, across all copies of the server. So what a
  // handler has checked is still true when it commits.
  var opened = db.open_from_settings(db.all_serializable())

  // The gate runs between two statements, and at the quota it can take longer than the default 3 s.
  opened.idle_transaction_timeout = max_search_time
  opened.migrate<database.Migrations>()

  // Up to four cores serve requests. They share what's created above, and the database's
  // connections. Each has its own copy of anything that's created inside this call.
  cores.each(config.core_count(port), _ => {
    with Db = opened {
      http.serve(
        host,
        port,
        http_config,
        request => access.sign_in(request, admin_token),
        http.json_errors,
        add_routes,
      )
    }
  })
}
