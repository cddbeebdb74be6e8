// The tables, and the rules that the database keeps by itself.
import server/db
import server/db_rules
import server/idempotency_sql

pub type Migrations {}

// At startup the server runs any of these that it hasn't run before. To change a table, add a step
// at the end, and never edit one that has run.
pub Migrations is db.Schema {
  steps = [
    db.app_id("3412faf5485f8e18"),
    idempotency_sql.create_table,
    db.step(
      "create_account",
      """
        create table account (
          id bigserial primary key,
          name text not null,
          role text not null,
          token_hash bytea unique);
        insert into account (name, role) values ('admin', 'admin')
        """,
    ),
    db.step(
      "create_incident",
      """
        create type urgency as enum ('low', 'medium', 'high', 'critical');
        create table incident (
          id bigint primary key,
          leader_id bigint not null references account);
        create table call (
          id bigserial primary key,
          incident_id bigint not null references incident deferrable initially deferred,
          caller_id bigint not null references call,
          caller_name text,
          phone text,
          relation text not null,
          place text not null,
          east bigint,
          north bigint,
          radius bigint not null,
          happened_at timestamptz not null,
          received_at timestamptz not null,
          reported_urgency urgency not null,
          urgency urgency not null,
          summary text not null,
          recorded_by bigint not null references account,
          check ((east is null) = (north is null)));
        create index call_by_incident on call (incident_id, id);
        create index call_by_phone on call (phone)
        """,
    ),
    db.step(
      "create_log_line",
      """
        create table log_line (
          id bigserial primary key,
          at timestamptz not null default now(),
          incident_id bigint not null references call,
          call_ids bigint[] not null,
          author_id bigint not null references account,
          kind text not null,
          text text not null);
        create index log_line_by_call on log_line using gin (call_ids)
        """,
    ),
    db_rules.on_update("log_line_is_final", "log_line", "false"),
    db_rules.on_delete("log_line_is_kept", "log_line", "false"),
    db.step(
      "create_description",
      """
        alter table call add unique (id, caller_id);
        create table description (
          id bigserial primary key,
          call_id bigint not null,
          caller_id bigint not null,
          person_id bigint not null references description deferrable initially deferred,
          name text,
          details text not null,
          status text not null,
          foreign key (call_id, caller_id) references call (id, caller_id),
          constraint same_caller unique (person_id, caller_id) deferrable initially deferred);
        create index description_by_call on description (call_id)
        """,
    ),
    db_rules.on_delete("description_is_kept", "description", "false"),
    db.step(
      "create_confirmed_match",
      """
        create table confirmed_match (
          id bigserial primary key,
          first_id bigint not null references description,
          second_id bigint not null references description,
          confirmed_by bigint not null references account);
        create index confirmed_match_by_first on confirmed_match (first_id)
        """,
    ),
    db.step(
      "create_team",
      """
        create table team (id bigserial primary key, name text not null unique);
        create table deployment (
          id bigserial primary key,
          call_id bigint not null references call,
          team_id bigint not null references team,
          is_back boolean not null);
        create index deployment_by_call on deployment (call_id);
        create unique index team_is_out_once on deployment (team_id) where not is_back
        """,
    ),
    db_rules.on_delete("deployment_is_kept", "deployment", "false"),
    db.step(
      "create_task",
      """
        create table task (
          id bigserial primary key,
          call_id bigint not null references call,
          text text not null,
          answer text);
        create index task_by_call on task (call_id)
        """,
    ),
    db_rules.on_delete("task_is_kept", "task", "false"),
    db.step("close_incidents", "alter table incident add is_closed boolean not null default false"),
    db_rules.always(
      "closed_with_nothing_left",
      "incident",
      """
        not is_closed or (
          not exists (
            select 1 from call join description on description.call_id = call.id
            where call.incident_id = incident.id
            group by description.person_id having bool_and(description.status = 'missing'))
          and not exists (
            select 1 from call join deployment on deployment.call_id = call.id
            where call.incident_id = incident.id and not deployment.is_back)
          and not exists (
            select 1 from call join task on task.call_id = call.id
            where call.incident_id = incident.id and task.answer is null))
        """,
    ),
    db.step(
      "add_keys_for_suggestions",
      """
        alter table call add place_key text;
        alter table description add name_key text
        """,
    ),
    db.step(
      "index_matches_by_second",
      "create index confirmed_match_by_second on confirmed_match (second_id)",
    ),
    // `closed_with_nothing_left` and `same_caller` go by `person_id`. With the next two rules,
    // descriptions have the same one just when a chain of matches in their incident links them.
    db_rules.always(
      "match_is_one_person",
      "confirmed_match",
      """
        (select row(one.person_id, call.incident_id)
          from description one join call on call.id = one.call_id
          where one.id = confirmed_match.first_id)
        = (select row(other.person_id, call.incident_id)
          from description other join call on call.id = other.call_id
          where other.id = confirmed_match.second_id)
        """,
    ),
    db_rules.always(
      "person_is_linked_by_matches",
      "description",
      """
        not exists (
          with recursive link as (
            select pair.first_id, pair.second_id
            from description member join confirmed_match pair on pair.first_id = member.id
            where member.person_id = description.id
          ), reached (id) as (
            select description.id
            union
            select case when link.first_id = reached.id then link.second_id else link.first_id end
            from reached join link on reached.id in (link.first_id, link.second_id)
          )
          select 1 from description member
          where member.person_id = description.id and member.id not in (select reached.id from reached))
        """,
    ),
    // Moving or rewriting a row would lose it as surely as deleting it.
    db_rules.on_update(
      "description_stays_as_given",
      "description",
      """
        (new.id, new.call_id, new.caller_id, new.name, new.details)
          is not distinct from (old.id, old.call_id, old.caller_id, old.name, old.details)
        """,
    ),
    db_rules.on_update(
      "deployment_only_returns",
      "deployment",
      """
        (new.id, new.call_id, new.team_id) = (old.id, old.call_id, old.team_id)
          and (new.is_back or not old.is_back)
        """,
    ),
    db_rules.on_update(
      "task_is_only_answered",
      "task",
      """
        (new.id, new.call_id, new.text) = (old.id, old.call_id, old.text)
          and (old.answer is null or new.answer = old.answer)
        """,
    ),
    // `closed_with_nothing_left` takes any other word than 'missing' to mean accounted for.
    db.step(
      "check_statuses",
      """
        alter table description add constraint status_is_known
          check (status in ('missing', 'safe', 'evacuated', 'deceased', 'not_involved'))
        """,
    ),
    // A caller is found by their stored number, so it has to be spelled as phone.stet now does it.
    db.step(
      "respell_phones",
      """
        update call set phone = '+41' || phone where phone ~ '^[0-9]\{9}$';
        update call set phone = regexp_replace(phone, '^[+]?0*(?:(41|33|43|49)0*)?', '+\\1')
        where phone ~ '^([0-9]\{11}|[+]0|[+](41|33|43|49)0)'
        """,
    ),
    // These bring the stored keys up to spelling.stet, for the letters of Europe's languages.
    db.step(
      "respell_place_keys",
      """
        update call set place_key = regexp_replace(regexp_replace(
          translate(place_key, 'æœøðđħıłŋŧəʻʼ', 'aooddhilnte  '), '([aou])e+', '\\1', 'g'), ' +', ' ', 'g')
        where place_key ~ '[aou]e|[æœøðđħıłŋŧəʻʼ]'
        """,
    ),
    db.step(
      "respell_name_keys",
      """
        update description set name_key = (
          select string_agg(word, ' ' order by word collate "C")
          from string_to_table(regexp_replace(
            translate(name_key, 'æœøðđħıłŋŧəʻʼ', 'aooddhilnte  '), '([aou])e+', '\\1', 'g'), ' ', '') word)
        where name_key ~ '[aou]e|[æœøðđħıłŋŧəʻʼ]'
        """,
    ),
    // A stored status counts as set for all of its person's descriptions. An older build would
    // leave it on each of them when they're parted, so one mustn't start.
    db.step(
      "set_statuses_together",
      """
        alter table description add set_with bigint[] not null default '\{}';
        update description
        set status = person.status, set_with = array_remove(person.ids, description.id)
        from (
          select person_id, array_agg(id order by id) as ids, max(nullif(status, 'missing')) as status
          from description group by person_id having count(*) > 1) person
        where person.person_id = description.person_id and person.status is not null
        """,
    ).block_rollback(),
    // No status outlasts the parting of those whom it was set for, even if an older build is
    // serving.
    db_rules.always(
      "status_is_one_persons",
      "description",
      """
        not exists (
          select 1 from description member
          where member.person_id = description.id and not member.set_with <@ array(
            select other.id from description other where other.person_id = description.id))
        """,
    ),
    // An older build can't read a correction's line in the log, so one mustn't start.
    db.step(
      "create_correction",
      """
        create table correction (
          id bigserial primary key,
          at timestamptz not null default now(),
          call_id bigint not null references call,
          description_id bigint references description,
          author_id bigint not null references account,
          reason text not null,
          changes jsonb not null);
        create index correction_by_call on correction (call_id, id)
        """,
    ).block_rollback(),
    db_rules.on_update("correction_is_final", "correction", "false"),
    db_rules.on_delete("correction_is_kept", "correction", "false"),
    // A description's words may now change, but only as its latest correction says that they did.
    // A rule with a subquery would copy the words at every update, which slows a change of status
    // in a large incident by half. This trigger only runs when they differ.
    db.step(
      "check_corrected_words",
      """
        create function check_corrected_words() returns trigger language plpgsql as $$
        begin
          if (
            select
              (new.name is not distinct from old.name or changes @> jsonb_build_array(
                jsonb_build_object('field', 'name', 'from', old.name, 'to', new.name)))
              and (new.details = old.details or changes @> jsonb_build_array(
                jsonb_build_object('field', 'details', 'from', old.details, 'to', new.details)))
            from correction where call_id = new.call_id and description_id = new.id
            order by id desc limit 1) is not true
          then
            raise check_violation using message = 'no correction records these words';
          end if;
          return null;
        end $$;
        create constraint trigger words_change_by_correction after update on description
        deferrable initially deferred for each row
        when ((new.name, new.details) is distinct from (old.name, old.details))
        execute function check_corrected_words()
        """,
    ),
    db_rules.on_update(
      "description_stays_in_its_call",
      "description",
      "(new.id, new.call_id) = (old.id, old.call_id)",
    ),
    db_rules.drop("description_stays_as_given"),
    // A call and its descriptions change hands in separate statements.
    db.step(
      "let_callers_change",
      """
        alter table description
          alter constraint description_call_id_caller_id_fkey deferrable initially deferred;
        create index call_by_caller on call (caller_id, id)
        """,
    ),
    // A team may now go to another call, as long as it was out and still is.
    db_rules.on_update(
      "deployment_only_moves_or_returns",
      "deployment",
      """
        (new.id, new.team_id) = (old.id, old.team_id)
          and (new.is_back or not old.is_back)
          and (new.call_id = old.call_id or not new.is_back)
        """,
    ),
    db_rules.drop("deployment_only_returns"),
    // So may a task, as long as it had no answer and still has none.
    db_rules.on_update(
      "task_only_moves_or_is_answered",
      "task",
      """
        (new.id, new.text) = (old.id, old.text)
          and (old.answer is null or new.answer = old.answer)
          and (new.call_id = old.call_id or new.answer is null)
        """,
    ),
    db_rules.drop("task_is_only_answered"),
    // `respell_phones` could give two callers one number. Those whom a chain of shared numbers
    // links become one, unless one person would then have two descriptions from that caller.
    db.step(
      "join_callers_by_phone",
      """
        with recursive by_phone as (
          select caller_id, min(caller_id) over (partition by phone) as lowest
          from call where phone is not null
        ), shared as (
          select distinct caller_id, lowest from by_phone where caller_id <> lowest
        ), link (from_id, to_id) as (
          select caller_id, lowest from shared union all select lowest, caller_id from shared
        ), reached (start_id, caller_id) as (
          select lowest, lowest from shared
          union
          select start_id, to_id from reached join link on from_id = reached.caller_id
        ), member as (
          select caller_id, min(start_id) as group_id from reached group by caller_id
        ), left_apart as (
          select group_id from member join description using (caller_id)
          group by group_id, person_id having count(*) > 1
        ), joining as (
          select caller_id, group_id from member
          where caller_id <> group_id and group_id not in (select group_id from left_apart)
        ), joined_calls as (
          update call set caller_id = group_id from joining where call.caller_id = joining.caller_id
        )
        update description set caller_id = group_id
        from joining where description.caller_id = joining.caller_id
        """,
    ),
    // This makes of each stored key what `spelling.substring_key` makes of a place. An older build
    // would leave them out of a new call, and as they were in a corrected one, so one mustn't
    // start.
    db.step(
      "add_place_letters",
      """
        alter table call add place_letters text;
        update call
        set place_letters = regexp_replace(replace(place_key, ' ', ''), '([aou]|^(?=e))e*', '\\1e', 'g')
        where length(regexp_replace(place_key, '([aou])[e ]*| ', '\\1', 'g')) >= 4
        """,
    ).block_rollback(),
  ]
}
