// A registrar's service that holds each line of a transcript order until it's ready. Any number of
// servers can share the database. NOTES.md lists the rules that must always hold.

import cores
import keys
import settings
import system
import server/config
import server/db { Db }
import server/http
import ./access
import ./accounts
import ./catalog
import ./corrections
import ./database
import ./deadlines
import ./degrees
import ./desk
import ./enrollments
import ./envelopes
import ./grades
import ./holds
import ./issuing
import ./lines
import ./mail_room
import ./offers
import ./orders
import ./replacements
import ./sent
import ./students

// A student's courses, degrees and holds are only written, and their lines only added, inside a
// change and before its release begins.
claim before access.Lock.enrollments(_) inside desk.change {
  issuing.release_ready_lines never called
}

claim before access.Lock.degrees(_) inside desk.change { issuing.release_ready_lines never called }
claim before access.Lock.holds(_) inside desk.change { issuing.release_ready_lines never called }
claim before lines.add(_, _, _, _) inside desk.change { issuing.release_ready_lines never called }

// Nor is the record written once its envelopes have been judged by it. They're voided in time for
// the release to find their lines.
claim before access.Lock.enrollments(_) inside desk.change {
  issuing.void_unready_envelopes never called
}

claim before access.Lock.degrees(_) inside desk.change {
  issuing.void_unready_envelopes never called
}

claim before access.Lock.holds(_) inside desk.change { issuing.void_unready_envelopes never called }
claim before envelopes.void(_, _, _) inside desk.change { issuing.release_ready_lines never called }

// Offers are withdrawn, and made again, before a release lists the copies that have open ones.
claim before offers.make_again_or_withdraw(_, _, _) inside desk.change {
  issuing.release_ready_lines never called
}

claim before offers.make_again_replaced_by(_, _, _) inside desk.change {
  issuing.release_ready_lines never called
}

fn add_routes(edit router: http.Router<Text>) {
  accounts.add_routes(edit router)
  catalog.add_routes(edit router)
  enrollments.add_routes(edit router)
  students.add_routes(edit router)
  grades.add_routes(edit router)
  degrees.add_routes(edit router)
  holds.add_routes(edit router)
  orders.add_routes(edit router)
  sent.add_routes(edit router)
  mail_room.add_routes(edit router)
  corrections.add_routes(edit router)
  replacements.add_routes(edit router)
  deadlines.add_routes(edit router)
  router.health("/healthz", () => true)
}

// HOSTS lists the names that the server answers to, and DATABASE_URL names the database.
pub fn main() {
  system.private_file_modes()  // so that this machine's other users can't read what it saves
  host = settings.host("HOST") else "127.0.0.1"
  port = settings.port("PORT") else 8080
  admin_token = Keys.get("ADMIN_TOKEN") else fail config.invalid("ADMIN_TOKEN", "it isn't set")
  if not keys.has_min_size(admin_token, 16) {
    fail config.invalid("ADMIN_TOKEN", "it's under 16 bytes, so it could be guessed")
  }

  // The largest order takes about 430 KB, if its client escapes every character.
  http_config = http.Config { max_body: 512 << 10 }

  // Check the settings first, since a migration can't be undone.
  http_config.validate(host)

  // Every rule is about one student, and desk.stet locks that student first. At this level, a
  // change that has waited for the lock then sees all that was committed before it.
  var opened = db.open_from_settings(db.all_read_committed())
  opened.migrate<database.Migrations>()

  cores.each(config.core_count(port), _ => {
    with Db = opened {
      http.serve(
        host,
        port,
        http_config,
        request => access.sign_in(request, admin_token),
        http.json_errors,
        add_routes,
      )
    }
  })
}
