// The tables, and the rules that the database itself enforces.
import server/db
import server/db_rules
import server/idempotency_sql

pub type Migrations {}

// To change a table, add a step at the end. Never edit one that has run.
pub Migrations is db.Schema {
  steps = [
    db.app_id("8f736c6c6e742b5c"),
    idempotency_sql.create_table,
    db.step(
      "create_account",
      """
        create table account (
          id bigserial primary key,
          name text not null,
          role text not null check (role in ('student', 'department', 'clerk', 'registrar')),
          token_hash bytea unique);
        insert into account (name, role) values ('Registrar', 'registrar')
        """,
    ),
    db.step(
      "create_term_and_course",
      """
        create table term (
          id bigserial primary key,
          name text not null unique,
          grades_due_on date not null);
        create table course (
          id bigserial primary key,
          term_id bigint not null references term,
          department_id bigint not null references account,
          code text not null,
          title text not null,
          unique (term_id, code));
        create index course_by_department on course (department_id, id)
        """,
    ),
    db.step(
      "create_enrollment",
      """
        create table enrollment (
          student_id bigint not null references account,
          course_id bigint not null references course,
          primary key (student_id, course_id));
        create index enrollment_by_course on enrollment (course_id, student_id)
        """,
    ),
    db.step("add_grade", "alter table enrollment add column grade text"),
    db.step(
      "create_degree",
      """
        create table degree (
          id bigserial primary key,
          student_id bigint not null references account,
          title text not null,
          expected_on date not null,
          awarded_on date,
          unique (student_id, id))
        """,
    ),
    db.step(
      "create_hold",
      """
        create table hold (
          id bigserial primary key,
          student_id bigint not null references account,
          reason text not null,
          placed_by bigint not null references account,
          placed_at timestamptz not null default now(),
          lifted_by bigint references account,
          lifted_at timestamptz,
          check ((lifted_by is null) = (lifted_at is null)));
        create index hold_by_student on hold (student_id, id)
        """,
    ),
    db.step(
      "create_orders",
      """
        create table recipient (
          id bigserial primary key,
          student_id bigint not null references account,
          name text not null,
          address text not null,
          key text not null,
          unique (student_id, id));
        create unique index recipient_once on recipient (student_id, md5(key));
        create table orders (
          id bigserial primary key,
          student_id bigint not null references account,
          placed_at timestamptz not null default now(),
          unique (student_id, id));
        create table line (
          id bigserial primary key,
          student_id bigint not null,
          order_id bigint not null,
          recipient_id bigint not null,
          document text not null,
          term_id bigint references term,
          degree_id bigint,
          deadline date,
          status text not null default 'waiting' check (status in ('waiting', 'released', 'canceled')),
          check (term_id is null or degree_id is null),
          foreign key (student_id, order_id) references orders (student_id, id),
          foreign key (student_id, recipient_id) references recipient (student_id, id),
          foreign key (student_id, degree_id) references degree (student_id, id),
          unique (student_id, id));
        create index line_by_order on line (order_id, id)
        """,
    ),
    db.step(
      "create_copies",
      """
        create table counter (
          is_the_row boolean primary key default true check (is_the_row),
          last_envelope bigint not null,
          last_copy bigint not null);
        insert into counter (last_envelope, last_copy) values (0, 0);
        create table envelope (
          number bigint primary key,
          student_id bigint not null,
          recipient_id bigint not null,
          sent_at timestamptz not null default now(),
          foreign key (student_id, recipient_id) references recipient (student_id, id),
          unique (student_id, number, recipient_id));
        create table issued_copy (
          number bigint primary key,
          envelope_number bigint not null,
          student_id bigint not null,
          recipient_id bigint not null,
          line_id bigint not null unique,
          document text not null,
          contents jsonb not null,
          issued_at timestamptz not null default now(),
          foreign key (student_id, envelope_number, recipient_id)
            references envelope (student_id, number, recipient_id),
          foreign key (student_id, line_id) references line (student_id, id),
          unique (student_id, number));
        create index copy_by_envelope on issued_copy (envelope_number)
        """,
    ),
    db_rules.on_update("copy_never_changes", "issued_copy", "false"),
    db_rules.on_delete("copy_is_kept", "issued_copy", "false"),
    db_rules.on_update("envelope_never_changes", "envelope", "false"),
    db_rules.on_update("recipient_never_changes", "recipient", "false"),
    db_rules.on_update("line_is_settled_once", "line", "old.status = 'waiting'"),
    db_rules.on_insert(
      "copy_waits_for_holds",
      "issued_copy",
      "not exists (select 1 from hold where student_id = new.student_id and lifted_at is null)",
    ),
    db_rules.on_insert(
      "copy_waits_for_grades",
      "issued_copy",
      """
        not exists (
          select 1 from line
          join enrollment on enrollment.student_id = line.student_id
          join course on course.id = enrollment.course_id and course.term_id = line.term_id
          where line.id = new.line_id and (enrollment.grade is null or enrollment.grade = 'incomplete'))
        """,
    ),
    db_rules.on_insert(
      "copy_waits_for_degree",
      "issued_copy",
      """
        not exists (
          select 1 from line join degree on degree.id = line.degree_id
          where line.id = new.line_id and degree.awarded_on is null)
        """,
    ),
    db.step(
      "create_correction_and_offer",
      """
        create table correction (
          id bigserial primary key,
          student_id bigint not null references account,
          old_entry jsonb not null,
          new_entry jsonb,
          reason text not null,
          made_by bigint not null references account,
          made_at timestamptz not null default now(),
          unique (student_id, id));
        create table offer (
          correction_id bigint not null,
          copy_number bigint not null,
          student_id bigint not null,
          recipient_id bigint not null,
          document text not null,
          status text not null default 'open',
          primary key (correction_id, copy_number),
          foreign key (student_id, correction_id) references correction (student_id, id),
          foreign key (student_id, copy_number) references issued_copy (student_id, number),
          foreign key (student_id, recipient_id) references recipient (student_id, id));
        create index open_offer on offer (student_id, recipient_id) where status = 'open'
        """,
    ),
    db.step(
      "add_replaces",
      "alter table issued_copy add column replaces bigint[] not null default array[]::bigint[]",
    ),
    db.step(
      "index_deadlines",
      "create index waiting_line_by_deadline on line (deadline, id) where status = 'waiting'",
    ),

    // A line goes out as it was ordered, in the commit that makes it ready.
    db_rules.on_insert("line_begins_waiting", "line", "new.status = 'waiting'"),
    db_rules.on_update(
      "line_stays_as_ordered",
      "line",
      """
        (new.order_id, new.recipient_id, new.document, new.term_id, new.degree_id) is not distinct from
          (old.order_id, old.recipient_id, old.document, old.term_id, old.degree_id)
        """,
    ),
    db_rules.on_delete("line_is_kept", "line", "false"),
    db_rules.on_update(
      "released_line_has_copy",
      "line",
      """
        new.status <> 'released' or exists (
          select 1 from issued_copy where student_id = new.student_id and line_id = new.id)
        """,
    ),
    db_rules.on_insert(
      "copy_is_as_ordered",
      "issued_copy",
      """
        exists (
          select 1 from line
          where student_id = new.student_id and id = new.line_id and status = 'released'
            and recipient_id = new.recipient_id and document = new.document)
        """,
    ),
    db_rules.always(
      "ready_line_goes_out",
      "line",
      """
        status <> 'waiting'
          or exists (
            select 1 from enrollment join course on course.id = enrollment.course_id
            where enrollment.student_id = line.student_id and course.term_id = line.term_id
              and (enrollment.grade is null or enrollment.grade = 'incomplete'))
          or exists (
            select 1 from degree
            where student_id = line.student_id and id = line.degree_id and awarded_on is null)
          or exists (select 1 from hold where student_id = line.student_id and lifted_at is null)
          or term_id is not null and not exists (
            select 1 from enrollment join course on course.id = enrollment.course_id
            where enrollment.student_id = line.student_id and course.term_id = line.term_id)
        """,
    ),

    // What copies quote only changes by a correction in the same transaction, whose start is now().
    db_rules.on_update("correction_never_changes", "correction", "false"),
    db_rules.on_delete("correction_is_kept", "correction", "false"),
    db_rules.on_update(
      "course_stays_as_quoted",
      "course",
      "(new.id, new.term_id, new.code, new.title) = (old.id, old.term_id, old.code, old.title)",
    ),
    db_rules.on_update("term_keeps_its_name", "term", "new.name = old.name"),
    db_rules.on_update(
      "account_keeps_name_and_role",
      "account",
      "new.name = old.name and new.role = old.role",
    ),
    db_rules.on_delete("posted_grade_is_kept", "enrollment", "old.grade is null"),
    // A grade is stored by its name, such as b_plus or pass, and printed as B+ or P.
    // Without the collation, a Turkish database would print an incomplete as İ.
    db_rules.on_update(
      "grade_changes_by_correction",
      "enrollment",
      """
        (new.student_id, new.course_id) = (old.student_id, old.course_id) and (
          old.grade is null or new.grade = old.grade or exists (
            select 1 from correction
            join course on course.id = old.course_id join term on term.id = course.term_id
            where correction.student_id = old.student_id and correction.made_at = now()
              and correction.old_entry = jsonb_build_object(
                'type', 'course', 'course_id', course.id, 'term', term.name, 'code', course.code,
                'title', course.title, 'grade', upper(left(old.grade, 1) collate "C")
                  || case split_part(old.grade, '_', 2) when 'plus' then '+' when 'minus' then '-' else '' end)
              and correction.new_entry = correction.old_entry || jsonb_build_object(
                'grade', upper(left(new.grade, 1) collate "C")
                  || case split_part(new.grade, '_', 2) when 'plus' then '+' when 'minus' then '-' else '' end)))
        """,
    ),
    db_rules.on_delete("awarded_degree_is_kept", "degree", "old.awarded_on is null"),
    db_rules.on_update(
      "award_changes_by_correction",
      "degree",
      """
        (new.student_id, new.id) = (old.student_id, old.id) and (
          old.awarded_on is null or (new.title, new.awarded_on) = (old.title, old.awarded_on) or exists (
            select 1 from correction
            where student_id = old.student_id and made_at = now()
              and old_entry = jsonb_build_object(
                'type', 'degree', 'degree_id', old.id, 'title', old.title, 'awarded_on', old.awarded_on)
              and new_entry is not distinct from case when new.awarded_on is not null then
                old_entry || jsonb_build_object('title', new.title, 'awarded_on', new.awarded_on) end))
        """,
    ),

    // A correction has an offer for just the copies with its old entry, and none is lost.
    db_rules.on_insert(
      "correction_finds_every_copy",
      "correction",
      """
        not exists (
          select 1 from issued_copy
          where issued_copy.student_id = new.student_id
            and not exists (
              select 1 from offer
              where offer.student_id = new.student_id and offer.correction_id = new.id
                and offer.copy_number = issued_copy.number)
            and issued_copy.contents -> 'entries' @> jsonb_build_array(new.old_entry))
        """,
    ),
    db_rules.on_insert(
      "offer_is_for_outdated_copy",
      "offer",
      """
        new.status = 'open' and exists (
          select 1 from issued_copy, correction
          where issued_copy.student_id = new.student_id and issued_copy.number = new.copy_number
            and correction.student_id = new.student_id and correction.id = new.correction_id
            and issued_copy.recipient_id = new.recipient_id and issued_copy.document = new.document
            and issued_copy.contents -> 'entries' @> jsonb_build_array(correction.old_entry))
        """,
    ),
    db_rules.on_delete("offer_is_kept", "offer", "false"),
    db_rules.on_update(
      "offer_is_settled_once",
      "offer",
      """
        old.status = 'open' and new.status in ('replaced', 'withdrawn', 'declined')
          and (new.correction_id, new.copy_number, new.recipient_id, new.document)
            = (old.correction_id, old.copy_number, old.recipient_id, old.document)
        """,
    ),
    db_rules.on_update(
      "replaced_offer_has_copy",
      "offer",
      """
        new.status <> 'replaced' or exists (
          select 1 from issued_copy
          where student_id = new.student_id and recipient_id = new.recipient_id
            and document = new.document and issued_at = now() and new.copy_number = any(replaces))
        """,
    ),

    // The first registrar's token is a setting, and a stored one would outlast a change to that.
    db.step("end_stored_admin_token", "update account set token_hash = null where id = 1"),
    db.step(
      "keep_admin_token_unstored",
      "alter table account add constraint admin_token_is_unstored check (id <> 1 or token_hash is null)",
    ),

    // Keys count every kind of space as one. Where stored recipients would then share a key, it
    // goes to the one that has it already, or else to the first. The rest keep their lines and
    // offers.
    db_rules.drop("recipient_never_changes"),
    db.step(
      "respace_recipient_keys",
      """
        update recipient set key = chosen.new_key
        from (
          select min(id) as id, new_key
          from recipient, regexp_replace(
            key, '[ \\u000b\\u0085\\u00a0\\u1680\\u2000-\\u200a\\u2028\\u2029\\u202f\\u205f\\u3000]+', ' ', 'g'
          ) as new_key
          group by student_id, new_key having bool_and(key <> new_key)) chosen
        where recipient.id = chosen.id
        """,
    ),
    db_rules.on_update("recipient_is_final", "recipient", "false"),
    db.step(
      "index_offers_by_recipient",
      "create index concurrently if not exists offer_by_recipient on offer (recipient_id)",
    ),

    // A follow-up is an offer that has a course or a degree in place of a correction.
    db.step(
      "add_follow_ups",
      """
        alter table offer
          add column course_id bigint references course,
          add column degree_id bigint,
          add foreign key (student_id, degree_id) references degree (student_id, id),
          add constraint offer_has_one_cause check (num_nonnulls(correction_id, course_id, degree_id) = 1),
          add constraint offer_once_per_correction unique (correction_id, copy_number),
          drop constraint offer_pkey;
        alter table offer alter correction_id drop not null, alter copy_number set not null
        """,
    ),
    db_rules.on_insert(
      "offer_fits_its_copy",
      "offer",
      """
        new.status = 'open' and exists (
          select 1 from issued_copy
          where issued_copy.student_id = new.student_id and issued_copy.number = new.copy_number
            and issued_copy.recipient_id = new.recipient_id and issued_copy.document = new.document
            and (new.correction_id is null or exists (
              select 1 from correction
              where correction.student_id = new.student_id and correction.id = new.correction_id
                and issued_copy.contents -> 'entries' @> jsonb_build_array(correction.old_entry))))
        """,
    ),
    db_rules.drop("offer_is_for_outdated_copy"),
    db_rules.on_update(
      "offer_is_closed_once",
      "offer",
      """
        old.status = 'open' and new.status in ('replaced', 'withdrawn', 'declined')
          and (new.correction_id, new.course_id, new.degree_id) is not distinct from
            (old.correction_id, old.course_id, old.degree_id)
          and (new.copy_number, new.recipient_id, new.document)
            = (old.copy_number, old.recipient_id, old.document)
        """,
    ),
    db_rules.drop("offer_is_settled_once"),

    // Accepting ordered the line. Those that were already stored count as ordinary ones.
    db.step(
      "add_is_replacement",
      "alter table line add column is_replacement boolean not null default false",
    ),

    // An envelope waits in the mail room. Those that were already stored count as mailed. An older
    // build would list void ones for the mail room like any other, so it must not start.
    db_rules.drop("envelope_never_changes"),
    db.step(
      "add_envelope_status",
      """
        alter table envelope
          add column status text not null default 'to_mail' check (status in ('to_mail', 'mailed', 'void')),
          add column mailed_at timestamptz;
        update envelope set status = 'mailed', mailed_at = sent_at;
        alter table envelope
          add constraint mailed_envelope_has_time check ((status = 'mailed') = (mailed_at is not null));
        create index envelope_by_status on envelope (status, number)
        """,
    ).block_rollback(),
    db_rules.on_update(
      "envelope_is_settled_once",
      "envelope",
      """
        old.status = 'to_mail' and (new.number, new.student_id, new.recipient_id, new.sent_at)
          = (old.number, old.student_id, old.recipient_id, old.sent_at)
        """,
    ),
    db_rules.on_update(
      "replacement_was_mailed",
      "offer",
      """
        new.status <> 'replaced' or exists (
          select 1 from issued_copy join envelope on envelope.number = issued_copy.envelope_number
          where envelope.student_id = new.student_id and envelope.recipient_id = new.recipient_id
            and issued_copy.document = new.document and envelope.mailed_at = now()
            and new.copy_number = any(issued_copy.replaces))
        """,
    ),
    db_rules.drop("replaced_offer_has_copy"),

    // Voiding puts a line back to wait, so it may have several copies, but only one that counts.
    db_rules.always(
      "line_has_one_live_copy",
      "line",
      """
        (status = 'released')::int = (
          select count(*) from issued_copy join envelope on envelope.number = issued_copy.envelope_number
          where issued_copy.line_id = line.id and envelope.status <> 'void')
        """,
    ),
    db.step(
      "index_copies_by_line",
      "create index concurrently if not exists copy_by_line on issued_copy (line_id)",
    ),
    db.step("allow_void_copies", "alter table issued_copy drop constraint issued_copy_line_id_key"),
    db_rules.on_update(
      "line_is_settled_or_waits_again",
      "line",
      "old.status = 'waiting' or old.status = 'released' and new.status = 'waiting'",
    ),
    db_rules.drop("line_is_settled_once"),

    // A copy with a correction's old entry was either mailed and has an offer, or is void.
    db_rules.on_insert(
      "offer_is_for_mailed_copy",
      "offer",
      """
        exists (
          select 1 from issued_copy join envelope on envelope.number = issued_copy.envelope_number
          where issued_copy.number = new.copy_number and envelope.status = 'mailed')
        """,
    ),
    db_rules.on_insert(
      "correction_finds_every_live_copy",
      "correction",
      """
        not exists (
          select 1 from issued_copy join envelope on envelope.number = issued_copy.envelope_number
          where issued_copy.student_id = new.student_id
            and envelope.student_id = new.student_id and envelope.status <> 'void'
            and not exists (
              select 1 from offer
              where offer.student_id = new.student_id and offer.correction_id = new.id
                and offer.copy_number = issued_copy.number)
            and issued_copy.contents -> 'entries' @> jsonb_build_array(new.old_entry))
        """,
    ),
    db_rules.drop("correction_finds_every_copy"),

    // The envelope that an order sends again, if any.
    db.step(
      "add_resent_envelope",
      "alter table orders add column resent_envelope bigint references envelope",
    ),

    // What was checked when a copy was issued is checked again when it's mailed.
    db_rules.on_update(
      "mailing_waits_for_holds",
      "envelope",
      """
        new.status <> 'mailed'
          or not exists (select 1 from hold where student_id = new.student_id and lifted_at is null)
        """,
    ),
    db_rules.on_update(
      "mailing_waits_for_grades",
      "envelope",
      """
        new.status <> 'mailed' or not exists (
          select 1 from issued_copy join line on line.id = issued_copy.line_id
          join enrollment on enrollment.student_id = line.student_id
          join course on course.id = enrollment.course_id and course.term_id = line.term_id
          where issued_copy.envelope_number = new.number
            and (enrollment.grade is null or enrollment.grade = 'incomplete'))
        """,
    ),
    db_rules.on_update(
      "mailing_waits_for_degree",
      "envelope",
      """
        new.status <> 'mailed' or not exists (
          select 1 from issued_copy join line on line.id = issued_copy.line_id
          join degree on degree.id = line.degree_id
          where issued_copy.envelope_number = new.number and degree.awarded_on is null)
        """,
    ),

    // A course's entry is the same under any title.
    db_rules.on_insert(
      "correction_finds_copies_by_any_title",
      "correction",
      """
        not exists (
          select 1 from issued_copy join envelope on envelope.number = issued_copy.envelope_number
          where issued_copy.student_id = new.student_id
            and envelope.student_id = new.student_id and envelope.status <> 'void'
            and not exists (
              select 1 from offer
              where offer.student_id = new.student_id and offer.correction_id = new.id
                and offer.copy_number = issued_copy.number)
            and issued_copy.contents -> 'entries' @> jsonb_build_array(
              case new.old_entry ->> 'type' when 'course' then new.old_entry - 'title' else new.old_entry end))
        """,
    ),
    db_rules.drop("correction_finds_every_live_copy"),
    db_rules.on_insert(
      "offer_fits_its_copy_by_any_title",
      "offer",
      """
        new.status = 'open' and exists (
          select 1 from issued_copy
          where issued_copy.student_id = new.student_id and issued_copy.number = new.copy_number
            and issued_copy.recipient_id = new.recipient_id and issued_copy.document = new.document
            and (new.correction_id is null or exists (
              select 1 from correction
              where correction.student_id = new.student_id and correction.id = new.correction_id
                and issued_copy.contents -> 'entries' @> jsonb_build_array(
                  case correction.old_entry ->> 'type'
                    when 'course' then correction.old_entry - 'title' else correction.old_entry end))))
        """,
    ),
    db_rules.drop("offer_fits_its_copy"),

    // A title can be fixed. An older build's corrections would miss the copies with another title,
    // so it must not start.
    db_rules.on_update(
      "course_changes_only_title",
      "course",
      """
        (new.id, new.term_id, new.department_id, new.code)
          = (old.id, old.term_id, old.department_id, old.code)
        """,
    ),
    db_rules.drop("course_stays_as_quoted").block_rollback(),

    // An offer can be made again. An older build wouldn't count that, and would let a list that was
    // read before it decline it, so it must not start.
    db.step("add_times_made", "alter table offer add column times_made bigint not null default 1")
      .block_rollback(),
    db.step(
      "index_offers_by_student",
      "create index concurrently if not exists offer_by_student on offer (student_id)",
    ),
    db_rules.on_update(
      "offer_is_closed_or_made_again",
      "offer",
      """
        case new.status
          when 'open' then old.status <> 'withdrawn' and new.times_made = old.times_made + 1
          else old.status = 'open' and new.status in ('replaced', 'withdrawn', 'declined')
            and new.times_made = old.times_made
        end
          and (new.correction_id, new.course_id, new.degree_id) is not distinct from
            (old.correction_id, old.course_id, old.degree_id)
          and (new.copy_number, new.recipient_id, new.document)
            = (old.copy_number, old.recipient_id, old.document)
        """,
    ),
    db_rules.drop("offer_is_closed_once"),

    // Keys count I, ı, İ and i as one letter. Where stored recipients match, even by the spaces
    // that an earlier step left, the earliest has the key. The rest add a third line to theirs,
    // which no name and address has. An older build would add some recipients again, so it must not
    // start.
    db_rules.drop("recipient_is_final"),
    db.step(
      "rekey_recipients_with_one_i",
      """
        drop index recipient_once;
        update recipient set key = chosen.key
        from (
          select id, new_key || case id
            when min(id) over (partition by student_id, new_key) then '' else chr(10) || id end as key
          from recipient,
            regexp_replace(
              key, '[ \\u000b\\u0085\\u00a0\\u1680\\u2000-\\u200a\\u2028\\u2029\\u202f\\u205f\\u3000]+', ' ', 'g'
            ) as respaced,
            normalize(regexp_replace(
              replace(normalize(respaced, nfd), 'ı', 'i'), '(?<=i[\\u0300-\\u036f]*)\\u0307', '', 'g'
            ), nfc) as new_key) chosen
        where recipient.id = chosen.id and recipient.key <> chosen.key;
        create unique index recipient_once on recipient (student_id, md5(key))
        """,
    ).block_rollback(),
    db_rules.on_update("recipient_stays_as_it_is", "recipient", "false"),
  ]
}
