// Whom documents go to. Each student has recipients of their own, so no envelope mixes students.
import json { Json }
import sql { Row }
import unicode
import server/db { Tx }
import server/row
import ./access { Lock }
import ./fields { LongText, Name }

pub data Recipient is Json, Row { id: Int, name: Text, address: Text }
pub data NewRecipient is Json { name: Name, address: LongText }

// A capital can't show which i was meant, so I, ı, İ and i are one letter. In lower case, İ is an i
// and a combining dot, which may come after other accents.
fn with_one_i(lower: Str) -> Text {
  var plain = "", is_on_i = false
  for c in unicode.nfd(lower).replace("ı", "i").chars {
    is_on_i = c is 'i' or (is_on_i and c is '\u{300}'..='\u{36f}')
    if not (is_on_i and c is '\u{307}') { plain.push_char(c) }
  }

  unicode.nfc(plain)
}

fn without_case_or_spacing(text: Str) -> Text {
  unicode.words(with_one_i(unicode.name_key(text))).join(" ")
}

// Two spellings are one recipient if they have the same key. Keys are stored, so a change to this
// needs a migration.
fn NewRecipient.key(self) -> Text {
  "{without_case_or_spacing(@name)}\n{without_case_or_spacing(@address)}"
}

// Returns the recipient's id. One that the student has named before keeps its first spelling.
pub fn find_or_add(edit tx: Tx, lock: Lock, new: NewRecipient) -> Int {
  key = new.key()
  if tx.one<Int>("select id from {lock.recipients()} where key = {key}") is some(id) { return id }
  row.required(tx.execute_one<Int>("""
    insert into {lock.recipients()} (student_id, name, address, key)
    values ({lock.student_id}, {new.name}, {new.address}, {key}) returning id
    """))
}

test "a recipient is its name and its address, whatever their case and spacing" {
  yale = NewRecipient { name: "Yale Law", address: "127 Wall St\nNew Haven" }
  expect yale.key() == NewRecipient { name: " YALE  law", address: "127 wall st new haven " }.key()
  expect yale.key() != NewRecipient { ..copy yale, name: "Yale Art" }.key()
  expect yale.key() != NewRecipient { ..copy yale, address: "128 Wall St\nNew Haven" }.key()
  expect yale.key() != NewRecipient { name: "Yale", address: "Law 127 Wall St\nNew Haven" }.key()
}
