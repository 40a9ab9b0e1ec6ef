// The tables, each followed by the steps that have changed it. database.stet has the order in which
// they run. Never edit one that has run.
import server/db

// ## Accounts and the catalog

pub const create_account = db.step(
  "create_account",
  """
    create table account (
      id bigserial primary key,
      name text not null,
      role text not null check (role in ('student', 'department', 'clerk', 'registrar')),
      token_hash bytea unique);
    insert into account (name, role) values ('Registrar', 'registrar')
    """,
)

// The first registrar's token is a setting, and a stored one would outlast a change to that.
pub const keep_admin_token_unstored = db.step(
  "keep_admin_token_unstored",
  "alter table account add constraint admin_token_is_unstored check (id <> 1 or token_hash is null)",
)

pub const create_term_and_course = db.step(
  "create_term_and_course",
  """
    create table term (
      id bigserial primary key,
      name text not null unique,
      grades_due_on date not null);
    create table course (
      id bigserial primary key,
      term_id bigint not null references term,
      department_id bigint not null references account,
      code text not null,
      title text not null,
      unique (term_id, code));
    create index course_by_department on course (department_id, id)
    """,
)

// ## A student's record

pub const create_enrollment = db.step(
  "create_enrollment",
  """
    create table enrollment (
      student_id bigint not null references account,
      course_id bigint not null references course,
      primary key (student_id, course_id));
    create index enrollment_by_course on enrollment (course_id, student_id)
    """,
)

pub const add_grade = db.step("add_grade", "alter table enrollment add column grade text")

pub const create_degree = db.step(
  "create_degree",
  """
    create table degree (
      id bigserial primary key,
      student_id bigint not null references account,
      title text not null,
      expected_on date not null,
      awarded_on date,
      unique (student_id, id))
    """,
)

pub const create_hold = db.step(
  "create_hold",
  """
    create table hold (
      id bigserial primary key,
      student_id bigint not null references account,
      reason text not null,
      placed_by bigint not null references account,
      placed_at timestamptz not null default now(),
      lifted_by bigint references account,
      lifted_at timestamptz,
      check ((lifted_by is null) = (lifted_at is null)));
    create index hold_by_student on hold (student_id, id)
    """,
)

// ## Recipients, orders and lines

pub const create_orders = db.step(
  "create_orders",
  """
    create table recipient (
      id bigserial primary key,
      student_id bigint not null references account,
      name text not null,
      address text not null,
      key text not null,
      unique (student_id, id));
    create unique index recipient_once on recipient (student_id, md5(key));
    create table orders (
      id bigserial primary key,
      student_id bigint not null references account,
      placed_at timestamptz not null default now(),
      unique (student_id, id));
    create table line (
      id bigserial primary key,
      student_id bigint not null,
      order_id bigint not null,
      recipient_id bigint not null,
      document text not null,
      term_id bigint references term,
      degree_id bigint,
      deadline date,
      status text not null default 'waiting' check (status in ('waiting', 'released', 'canceled')),
      check (term_id is null or degree_id is null),
      foreign key (student_id, order_id) references orders (student_id, id),
      foreign key (student_id, recipient_id) references recipient (student_id, id),
      foreign key (student_id, degree_id) references degree (student_id, id),
      unique (student_id, id));
    create index line_by_order on line (order_id, id)
    """,
)

// The envelope that an order sends again, if any.
pub const add_resent_envelope = db.step(
  "add_resent_envelope",
  "alter table orders add column resent_envelope bigint references envelope",
)

// Accepting or resending ordered the line. Those that were already stored count as ordinary ones.
pub const add_is_replacement = db.step(
  "add_is_replacement",
  "alter table line add column is_replacement boolean not null default false",
)

pub const index_deadlines = db.step(
  "index_deadlines",
  "create index waiting_line_by_deadline on line (deadline, id) where status = 'waiting'",
)

// ## Envelopes and copies

pub const create_copies = db.step(
  "create_copies",
  """
    create table counter (
      is_the_row boolean primary key default true check (is_the_row),
      last_envelope bigint not null,
      last_copy bigint not null);
    insert into counter (last_envelope, last_copy) values (0, 0);
    create table envelope (
      number bigint primary key,
      student_id bigint not null,
      recipient_id bigint not null,
      sent_at timestamptz not null default now(),
      foreign key (student_id, recipient_id) references recipient (student_id, id),
      unique (student_id, number, recipient_id));
    create table issued_copy (
      number bigint primary key,
      envelope_number bigint not null,
      student_id bigint not null,
      recipient_id bigint not null,
      line_id bigint not null unique,
      document text not null,
      contents jsonb not null,
      issued_at timestamptz not null default now(),
      foreign key (student_id, envelope_number, recipient_id)
        references envelope (student_id, number, recipient_id),
      foreign key (student_id, line_id) references line (student_id, id),
      unique (student_id, number));
    create index copy_by_envelope on issued_copy (envelope_number)
    """,
)

// An envelope waits in the mail room. Those that were already stored count as mailed. An older
// build would list void ones for the mail room like any other, so it must not start.
pub const add_envelope_status = db.step(
  "add_envelope_status",
  """
    alter table envelope
      add column status text not null default 'to_mail' check (status in ('to_mail', 'mailed', 'void')),
      add column mailed_at timestamptz;
    update envelope set status = 'mailed', mailed_at = sent_at;
    alter table envelope
      add constraint mailed_envelope_has_time check ((status = 'mailed') = (mailed_at is not null));
    create index envelope_by_status on envelope (status, number)
    """,
).block_rollback()

// The numbers of the outdated copies that a copy replaces.
pub const add_replaces = db.step(
  "add_replaces",
  "alter table issued_copy add column replaces bigint[] not null default array[]::bigint[]",
)

// Voiding puts a line back to wait, so `line_id` isn't unique.
pub const allow_void_copies =
  db.step("allow_void_copies", "alter table issued_copy drop constraint issued_copy_line_id_key")

pub const index_copies_by_line = db.step(
  "index_copies_by_line",
  "create index concurrently if not exists copy_by_line on issued_copy (line_id)",
)

// ## Corrections and offers

pub const create_correction_and_offer = db.step(
  "create_correction_and_offer",
  """
    create table correction (
      id bigserial primary key,
      student_id bigint not null references account,
      old_entry jsonb not null,
      new_entry jsonb,
      reason text not null,
      made_by bigint not null references account,
      made_at timestamptz not null default now(),
      unique (student_id, id));
    create table offer (
      correction_id bigint not null,
      copy_number bigint not null,
      student_id bigint not null,
      recipient_id bigint not null,
      document text not null,
      status text not null default 'open',
      primary key (correction_id, copy_number),
      foreign key (student_id, correction_id) references correction (student_id, id),
      foreign key (student_id, copy_number) references issued_copy (student_id, number),
      foreign key (student_id, recipient_id) references recipient (student_id, id));
    create index open_offer on offer (student_id, recipient_id) where status = 'open'
    """,
)

// A follow-up is an offer that has a course or a degree in place of a correction.
pub const add_follow_ups = db.step(
  "add_follow_ups",
  """
    alter table offer
      add column course_id bigint references course,
      add column degree_id bigint,
      add foreign key (student_id, degree_id) references degree (student_id, id),
      add constraint offer_has_one_cause check (num_nonnulls(correction_id, course_id, degree_id) = 1),
      add constraint offer_once_per_correction unique (correction_id, copy_number),
      drop constraint offer_pkey;
    alter table offer alter correction_id drop not null, alter copy_number set not null
    """,
)

// An offer can be made again. An older build wouldn't count that, and would let a list that was
// read before it decline it, so it must not start.
pub const add_times_made = db.step(
  "add_times_made",
  "alter table offer add column times_made bigint not null default 1",
).block_rollback()

pub const index_offers_by_recipient = db.step(
  "index_offers_by_recipient",
  "create index concurrently if not exists offer_by_recipient on offer (recipient_id)",
)

pub const index_offers_by_student = db.step(
  "index_offers_by_student",
  "create index concurrently if not exists offer_by_student on offer (student_id)",
)
