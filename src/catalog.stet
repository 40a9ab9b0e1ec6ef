// Terms, and the courses that departments give in them. Issued copies quote them, so all that can
// change is a course's title.
import error
import json { Json }
import sql { Row }
import time { Date }
import server/db { Page, Tx }
import server/http { Created, SignedIn }
import server/verbs { Verbs }
import ./access { Grader, Registrar }
import ./fields { Name, Paging, RowId, ShortName }

pub fn add_routes(edit router: http.Router<Text>) {
  router.change("POST /terms", add_term)
  router.query("GET /terms", list_terms)
  router.change("POST /courses", add_course)
  router.query("GET /courses", list_courses)
  router.change("PUT /courses/:id/title", fix_title)
}

data NewTerm is Json { name: ShortName, grades_due_on: Date }

fn add_term(registrar: Registrar, edit tx: Tx, new: NewTerm) -> Created<RowId> {
  added = tx.execute_one<RowId>("""
    insert into {registrar.terms()} (name, grades_due_on) values ({new.name}, {new.grades_due_on})
    on conflict (name) do nothing returning id
    """)
  Created(added else fail error.conflict("There's a term of that name.", code: "name_taken"))
}

data Term is Json, Row { id: Int, name: Text, grades_due_on: Date }

fn list_terms(_: SignedIn<Text>, edit tx: Tx, paging: Paging) -> Page<Term> {
  tx.page<Term>(access.terms(), "id", paging.page())
}

data NewCourse is Json { term_id: Int, department_id: Int, code: ShortName, title: Name }

fn add_course(registrar: Registrar, edit tx: Tx, new: NewCourse) -> Created<RowId> {
  fields.must_exist(edit tx, "term_id", access.terms(), new.term_id)
  fields.must_exist(edit tx, "department_id", access.departments(), new.department_id)
  added = tx.execute_one<RowId>("""
    insert into {registrar.courses()} (term_id, department_id, code, title)
    values ({new.term_id}, {new.department_id}, {new.code}, {new.title})
    on conflict (term_id, code) do nothing returning id
    """)
  Created(
    added else fail error.conflict("That term has a course with that code.", code: "code_taken")
  )
}

data NewTitle is Json { title: Name }

// This isn't a correction, since nobody wants a new transcript over a typo.
fn fix_title(registrar: Registrar, edit tx: Tx, id: Int, new: NewTitle) {
  // Lines, envelopes, copies, corrections and offers can only be written under a student's lock.
  claim access.lock_student never called

  tx.must_change("update {registrar.courses()} set title = {new.title} where id = {id}")
}

data Course is Json, Row { id: Int, term_id: Int, department_id: Int, code: Text, title: Text }

fn list_courses(grader: Grader, edit tx: Tx, paging: Paging) -> Page<Course> {
  tx.page<Course>(grader.courses(), "id", paging.page())
}
