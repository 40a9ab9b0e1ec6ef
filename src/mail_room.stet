// The office mails envelopes.
import error
import server/db { Tx }
import server/http
import server/row
import server/verbs { Verbs }
import ./access { Lock, Office }
import ./desk
import ./envelopes
import ./offers

pub fn add_routes(edit router: http.Router<Text>) {
  router.change("POST /envelopes/:number/mail", mail)
}

fn student_of(edit tx: Tx, office: Office, number: Int) -> Int {
  error.found(
    tx.one<Int>("select student_id from {office.reader().envelopes()} where number = {number}")
  )
}

// Until its student is locked, another request may mail or void it.
fn status_of(edit tx: Tx, lock: Lock, number: Int) -> envelopes.Status {
  row.required(
    tx.one<envelopes.Status>(
      "select status from {lock.reader().envelopes()} where number = {number}"
    )
  )
}

fn mail(office: Office, edit tx: Tx, number: Int) {
  student_id = student_of(edit tx, office, number)
  desk.change(edit tx, student_id, (same, lock) => {
    match status_of(edit same, lock, number) {
      :to_mail => {}
      :mailed => fail error.conflict("That envelope has been mailed.", code: "already_mailed")
      :void => fail error.conflict("That envelope is void. Don't mail it.", code: "void")
    }

    envelopes.mark_mailed(edit same, lock, number)
    offers.replace(edit same, lock, number)
  })
}
