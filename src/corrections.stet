// Corrections of what has been posted, and the replacements that each one offers.
import error
import json { AsText, Json }
import sql { Row }
import server/db { Page, Tx }
import server/http
import server/row
import server/verbs { Verbs }
import ./access { Lock, Reader }
import ./contents { Entry }
import ./fields { ByStudent, Paging, RowId }
import ./offers
import ./outdated

pub fn add_routes(edit router: http.Router<Text>) {
  router.query("GET /corrections", list_corrections)
  router.query("GET /corrections/:id", show_correction)
}

// `new_entry` is none if the entry is no longer printed.
pub data NewCorrection { old_entry: Entry, new_entry: Entry?, reason: Text, made_by: Int }

// Call this after each change to an entry that copies may show as posted.
pub fn add(edit tx: Tx, lock: Lock, new: NewCorrection) -> RowId {
  if new.new_entry == new.old_entry {
    fail error.conflict("That's what the record says.", code: "no_change")
  }

  added = row.required(tx.execute_one<RowId>("""
    insert into {lock.corrections()} (student_id, old_entry, new_entry, reason, made_by)
    values ({lock.student_id}, {AsText(new.old_entry)},
      {new.new_entry.map(entry => AsText(entry))}, {new.reason}, {new.made_by})
    returning id
    """))
  offers.make_again_or_withdraw(edit tx, lock, outdated.subject_of(new.old_entry))
  offers.make_or_void(edit tx, lock, added.id, new.old_entry)
  added
}

data Correction is Row {
  id: Int,
  student_id: Int,
  old_entry: AsText<Entry>,
  new_entry: AsText<Entry>?,
  reason: Text,
  made_by: Int,
  made_at: Moment,
}

Correction is Json { writes_null = true }

fn list_corrections(
  reader: Reader,
  edit tx: Tx,
  filter: ByStudent,
  paging: Paging,
) -> Page<Correction> {
  var rows = reader.corrections()
  if filter.student_id is some(id) { rows = rows.where("student_id = {id}") }
  tx.page<Correction>(rows, "id", paging.page())
}

data WithOffers is Json { correction: Correction, offers: List<offers.OfferView> }

fn show_correction(reader: Reader, edit tx: Tx, id: Int) -> WithOffers {
  correction = error.found(tx.find<Correction>(reader.corrections(), id))
  WithOffers { correction, offers: offers.of_correction(edit tx, reader, id) }
}
