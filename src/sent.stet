// Shows the envelopes and the copies that have been issued.
import error
import json { Json }
import sql { Row }
import server/db { Page, Tx }
import server/http
import server/verbs { Verbs }
import ./access { Reader }
import ./contents { Contents }
import ./envelopes
import ./fields { Paging }
import ./release { Document }

pub fn add_routes(edit router: http.Router<Text>) {
  router.query("GET /envelopes", list_envelopes)
  router.query("GET /copies/:number", show_copy)
}

data Envelope is Row {
  number: Int,
  student_id: Int,
  recipient_id: Int,
  recipient_name: Text,
  recipient_address: Text,
  sent_at: Moment,
  status: envelopes.Status,
  mailed_at: Moment?,
  copies: List<Int>,
}

Envelope is Json { writes_null = true }

// The mail room passes the number of the last envelope that it has dealt with as `since`.
data Filter is http.Query {
  since: Int = 0,
  student_id: Int? = none,
  status: envelopes.Status? = none,
}

fn list_envelopes(reader: Reader, edit tx: Tx, filter: Filter, paging: Paging) -> Page<Envelope> {
  var rows: sql.Rows<Envelope> = """
    select envelope.*, recipient.name as recipient_name, recipient.address as recipient_address,
      array(select issued_copy.number from {reader.copies()}
        where issued_copy.envelope_number = envelope.number order by 1) as copies
    from {reader.envelopes()} join {reader.recipients()} on recipient.id = envelope.recipient_id
    where envelope.number > {filter.since}
    """
  if filter.student_id is some(id) { rows = rows.where("student_id = {id}") }
  if filter.status is some(status) { rows = rows.where("status = {status}") }
  tx.page<Envelope>(rows, "number", paging.page())
}

data CopyView is Json, Row {
  number: Int,
  envelope_number: Int,
  envelope_status: envelopes.Status,
  student_id: Int,
  recipient_id: Int,
  document: Document,
  issued_at: Moment,
  replaces: List<Int>,
  contents: json.AsText<Contents>,
}

fn show_copy(reader: Reader, edit tx: Tx, number: Int) -> CopyView {
  error.found(tx.one<CopyView>("""
    select issued_copy.*, envelope.status as envelope_status
    from {reader.copies()} join {reader.envelopes()} on envelope.number = issued_copy.envelope_number
    where issued_copy.number = {number}
    """))
}
