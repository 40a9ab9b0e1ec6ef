// Who is calling, and which rows they may reach. A statement can only take a table from here.
import error
import json { Json }
import keys
import sql { Row }
import server/auth
import server/db { Tx }
import server/http { SignedIn }
import server/tables
import server/verbs { NoDatabase }

// ## Callers

pub type Role = student | department | clerk | registrar
pub Role is Json
pub Role is Row

// The first migration adds this account, which is a registrar's.
pub const admin_id = 1

data Account is Row { id: Int, role: Role }

// The first registrar's token is a setting. Every other is stored, as its hash.
pub fn sign_in(request: http.SignInRequest, admin_token: keys.Key) -> auth.SignIn<Text> {
  proof = auth.verify_key("ADMIN_TOKEN", request.bearer(), admin_token) catch e {
    return auth.key_unavailable(e)
  }

  if proof is not none {
    return auth.by_proof_lookup(proof, _ => :found("{admin_id}", Int(Role.registrar)))
  }

  auth.by_hash(request.bearer(), hash => {
    owner = Accounts.whole().find_by_token<Account>("token_hash", hash) else return :unknown
    :found("{owner.id}", Int(owner.role))
  })
}

// An account's role never changes, so the one that `sign_in` found is still right.
fn account_in_role(by: SignedIn<Text>, allowed: [Role]) -> Account {
  role = allowed.first_where(role => Int(role) == by.role) else fail error.forbidden()
  Account { id: by.id.to_int() else panic("sign_in gives every caller a number"), role }
}

fn all_roles_but(allowed: [Role]) -> List<Str> {
  Role.all.filter(role => not allowed.has(role)).map(role => role.name)
}

pub check Registrar { pub id: Int }

pub Registrar is verbs.Caller<Text> {
  checks = all_roles_but([:registrar])
  fn admit(take by: SignedIn<Text>, _given: (), edit _tx: NoDatabase) -> Registrar {
    Registrar { id: account_in_role(by, [:registrar]).id }
  }
}

// A clerk or a registrar.
pub check Office { pub id: Int }

pub Office is verbs.Caller<Text> {
  checks = all_roles_but([:clerk, :registrar])
  fn admit(take by: SignedIn<Text>, _given: (), edit _tx: NoDatabase) -> Office {
    Office { id: account_in_role(by, [:clerk, :registrar]).id }
  }
}

// Whoever posts grades: a department for its own courses, or a registrar for any.
pub check Grader { pub id: Int, role: Role }

pub Grader is verbs.Caller<Text> {
  checks = all_roles_but([:department, :registrar])
  fn admit(take by: SignedIn<Text>, _given: (), edit _tx: NoDatabase) -> Grader {
    Account { id, role } = account_in_role(by, [:department, :registrar])
    Grader { id, role }
  }
}

// Whoever reads records: a student their own, or the office everyone's.
pub check Reader { only_student: Int? }

pub Reader is verbs.Caller<Text> {
  checks = all_roles_but([:student, :clerk, :registrar])
  fn admit(take by: SignedIn<Text>, _given: (), edit _tx: NoDatabase) -> Reader {
    account = account_in_role(by, [:student, :clerk, :registrar])
    Reader { only_student: if account.role is :student { account.id } else { none } }
  }
}

// No yearly limit stops a student accepting, so they mustn't be able to cancel and accept again.
pub fn Reader.may_cancel_replacements(self) -> Bool { @only_student is none }

pub check Student { pub id: Int }

pub Student is verbs.Caller<Text> {
  checks = all_roles_but([:student])
  fn admit(take by: SignedIn<Text>, _given: (), edit _tx: NoDatabase) -> Student {
    Student { id: account_in_role(by, [:student]).id }
  }
}

pub fn Office.reader(self) -> Reader { Reader { only_student: none } }
pub fn Student.reader(self) -> Reader { Reader { only_student: @id } }

// ## Accounts and the catalog

pub type Accounts {}

Accounts is tables.Shared {
  name = "account"
  fixed = ["name", "role"]
}

pub fn Registrar.accounts(self) -> sql.Writable<Accounts, sql.Everyone> { Accounts.rows() }

pub fn departments() -> sql.Rows<Accounts> {
  Accounts.rows().where("role = 'department'").read_only()
}

pub type Terms {}
Terms is tables.Shared { name = "term" }

pub fn terms() -> sql.Rows<Terms> { Terms.rows().read_only() }
pub fn Registrar.terms(self) -> sql.Writable<Terms, sql.Everyone> { Terms.rows() }

pub type Courses {}
Courses is tables.Shared { name = "course" }

pub fn courses() -> sql.Rows<Courses> { Courses.rows().read_only() }
pub fn Registrar.courses(self) -> sql.Writable<Courses, sql.Everyone> { Courses.rows() }

fn Grader.own_courses(self) -> sql.Writable<Courses, sql.Everyone> {
  if @role is :registrar { return Courses.rows() }
  Courses.rows().where("department_id = {@id}")
}

pub fn Grader.courses(self) -> sql.Rows<Courses> { @own_courses().read_only() }

// Keeps the course's title from being fixed until the commit. Several transactions can do that at
// once. Fails with 404 unless it's one of the grader's courses.
pub fn Grader.pin_course(self, edit tx: Tx, id: Int) {
  _ = error.found(tx.one<Int>("select id from {@own_courses()} where id = {id} for share"))
}

// ## What belongs to a student
// These tables are read through a Reader, and can only be written through a Lock.

fn students() -> sql.Writable<Accounts, sql.Everyone> { Accounts.rows().where("role = 'student'") }

pub fn Reader.students(self) -> sql.Rows<Accounts> {
  id = @only_student else return students().read_only()
  students().where("id = {id}").read_only()
}

// The transaction has this student to itself. Only desk.stet may take one.
pub check Lock { pub student_id: Int }

pub fn lock_student(edit tx: Tx, id: Int) -> Lock {
  _ = error.found(tx.find_for_update<Account>(students(), id))
  Lock { student_id: id }
}

pub fn Lock.reader(self) -> Reader { Reader { only_student: @student_id } }

fn Reader.narrow<T: sql.Named>(self, take rows: sql.Writable<T, sql.Everyone>) -> sql.Rows<T> {
  id = @only_student else return rows.read_only()
  rows.where("student_id = {id}").read_only()
}

fn Lock.narrow<T: sql.Named>(
  self,
  take rows: sql.Writable<T, sql.Everyone>,
) -> sql.Writable<T, sql.Everyone> {
  rows.restrict_to("student_id = {@student_id}")
}

pub type Enrollments {}

Enrollments is tables.Shared {
  name = "enrollment"
  fixed = ["student_id", "course_id"]
}

pub fn Reader.enrollments(self) -> sql.Rows<Enrollments> { @narrow(Enrollments.rows()) }

pub fn Lock.enrollments(self) -> sql.Writable<Enrollments, sql.Everyone> {
  @narrow(Enrollments.rows())
}

pub fn Grader.enrollments(self) -> sql.Rows<Enrollments> {
  Enrollments.rows().where("course_id in (select course.id from {@courses()})").read_only()
}

pub fn Grader.students(self) -> sql.Rows<Accounts> {
  students().where("id in (select enrollment.student_id from {@enrollments()})").read_only()
}

pub type Degrees {}

Degrees is tables.Shared {
  name = "degree"
  fixed = ["student_id"]
}

pub fn Reader.degrees(self) -> sql.Rows<Degrees> { @narrow(Degrees.rows()) }
pub fn Lock.degrees(self) -> sql.Writable<Degrees, sql.Everyone> { @narrow(Degrees.rows()) }

pub type Holds {}

Holds is tables.Shared {
  name = "hold"
  fixed = ["student_id"]
}

pub fn Reader.holds(self) -> sql.Rows<Holds> { @narrow(Holds.rows()) }
pub fn Lock.holds(self) -> sql.Writable<Holds, sql.Everyone> { @narrow(Holds.rows()) }

pub type Recipients {}

Recipients is tables.Shared {
  name = "recipient"
  fixed = ["student_id", "name", "address"]
}

pub fn Reader.recipients(self) -> sql.Rows<Recipients> { @narrow(Recipients.rows()) }

pub fn Lock.recipients(self) -> sql.Writable<Recipients, sql.Everyone> {
  @narrow(Recipients.rows())
}

pub type Orders {}

Orders is tables.Shared {
  name = "orders"
  fixed = ["student_id", "resent_envelope"]
}

pub fn Reader.orders(self) -> sql.Rows<Orders> { @narrow(Orders.rows()) }
pub fn Lock.orders(self) -> sql.Writable<Orders, sql.Everyone> { @narrow(Orders.rows()) }

pub type Lines {}

Lines is tables.Shared {
  name = "line"
  fixed = ["student_id", "is_replacement"]
}

pub fn Reader.lines(self) -> sql.Rows<Lines> { @narrow(Lines.rows()) }
pub fn Lock.lines(self) -> sql.Writable<Lines, sql.Everyone> { @narrow(Lines.rows()) }

pub type Envelopes {}

Envelopes is tables.Shared {
  name = "envelope"
  fixed = ["number", "student_id", "recipient_id"]
}

pub fn Reader.envelopes(self) -> sql.Rows<Envelopes> { @narrow(Envelopes.rows()) }
pub fn Lock.envelopes(self) -> sql.Writable<Envelopes, sql.Everyone> { @narrow(Envelopes.rows()) }

pub type Copies {}

Copies is tables.Shared {
  name = "issued_copy"
  fixed = ["number", "student_id", "recipient_id", "contents"]
}

pub fn Reader.copies(self) -> sql.Rows<Copies> { @narrow(Copies.rows()) }
pub fn Lock.copies(self) -> sql.Writable<Copies, sql.Everyone> { @narrow(Copies.rows()) }

// The last numbers that were given to an envelope and to a copy.
pub type Counter {}
Counter is tables.Shared { name = "counter" }

pub fn Lock.counter(self) -> sql.Writable<Counter, sql.Everyone> { Counter.rows() }

pub type Corrections {}

Corrections is tables.Shared {
  name = "correction"
  fixed = ["student_id"]
}

pub fn Reader.corrections(self) -> sql.Rows<Corrections> { @narrow(Corrections.rows()) }

pub fn Lock.corrections(self) -> sql.Writable<Corrections, sql.Everyone> {
  @narrow(Corrections.rows())
}

pub type Offers {}

Offers is tables.Shared {
  name = "offer"
  fixed = ["student_id", "correction_id", "course_id", "degree_id", "copy_number", "recipient_id"]
}

pub fn Reader.offers(self) -> sql.Rows<Offers> { @narrow(Offers.rows()) }
pub fn Lock.offers(self) -> sql.Writable<Offers, sql.Everyone> { @narrow(Offers.rows()) }
