// The tables.
import server/db
import server/db_rules
import server/idempotency_sql

pub type Migrations {}

// At startup the server runs any of these that it hasn't run before. To change a table, add a step
// at the end, and never edit one that has run.
pub Migrations is db.Schema {
  steps = [
    db.app_id("33db25103d4c73cf"),
    idempotency_sql.create_table,
    db.step(
      "create_region",
      "create table region (id bigserial primary key, name text not null unique)",
    ),
    db.step(
      "create_restaurant",
      """
        create table restaurant (
          id bigserial primary key,
          region_id bigint not null references region,
          name text not null,
          time_zone text not null,
          first_day date not null);
        create index restaurant_by_region on restaurant (region_id, id)
        """,
    ),
    db.step(
      "create_account",
      """
        create table account (
          id bigserial primary key,
          name text not null,
          role text not null,
          restaurant_id bigint references restaurant,
          region_id bigint references region,
          token_hash bytea unique,
          check ((role = 'manager') = (restaurant_id is not null)),
          check ((role = 'inspector') = (region_id is not null)));
        insert into account (name, role) values ('admin', 'headquarters')
        """,
    ),
    db.step(
      "create_procedure",
      """
        create table equipment_kind (id bigserial primary key, name text not null unique);
        create table procedure (
          id bigserial primary key,
          name text not null,
          kind_id bigint references equipment_kind);
        create table revision (
          id bigserial primary key,
          procedure_id bigint not null references procedure,
          revision bigint not null,
          work bigint not null check (work between 1 and revision),
          instructions text not null,
          every_days bigint not null check (every_days >= 1),
          unique (procedure_id, revision))
        """,
    ),
    db_rules.on_update("revision_is_final", "revision", "false"),
    db.step(
      "create_rollout",
      """
        create table rollout (
          id bigserial primary key,
          region_id bigint not null references region,
          procedure_id bigint not null references procedure,
          revision bigint,
          first_day date not null,
          foreign key (procedure_id, revision) references revision (procedure_id, revision),
          unique (region_id, procedure_id, first_day));
        create index rollout_by_procedure on rollout (procedure_id, id)
        """,
    ),
    db_rules.on_update("rollout_is_final", "rollout", "false"),
    db.step(
      "create_machine",
      """
        create table machine (
          id bigserial primary key,
          restaurant_id bigint not null references restaurant,
          kind_id bigint not null references equipment_kind,
          name text not null,
          first_day date not null,
          last_day date,
          replaces_id bigint,
          unique (restaurant_id, id),
          foreign key (restaurant_id, replaces_id) references machine (restaurant_id, id))
        """,
    ),
    db.step(
      "create_completion",
      """
        create table completion (
          id bigserial primary key,
          restaurant_id bigint not null references restaurant,
          procedure_id bigint not null,
          machine_id bigint,
          day date not null,
          revision bigint not null,
          recorded_by bigint not null references account,
          recorded_at timestamptz not null default now(),
          foreign key (restaurant_id, machine_id) references machine (restaurant_id, id),
          foreign key (procedure_id, revision) references revision (procedure_id, revision));
        create unique index done_once_a_day
          on completion (restaurant_id, procedure_id, coalesce(machine_id, 0), day);
        create index completion_by_day on completion (restaurant_id, day, id)
        """,
    ),
    db_rules.on_update("completion_is_final", "completion", "false"),
    db.step(
      "create_closure",
      """
        create table closure (
          id bigserial primary key,
          restaurant_id bigint not null references restaurant,
          first_day date not null,
          last_day date,
          reason text not null,
          recorded_by bigint not null references account,
          recorded_at timestamptz not null default now());
        create index closure_by_restaurant on closure (restaurant_id, id)
        """,
    ),
    db.step(
      "create_waiver",
      """
        create table waiver (
          id bigserial primary key,
          restaurant_id bigint not null references restaurant,
          procedure_id bigint not null references procedure,
          machine_id bigint,
          first_day date not null,
          last_day date not null,
          reason text not null,
          granted_by bigint not null references account,
          revoked_by bigint references account,
          foreign key (restaurant_id, machine_id) references machine (restaurant_id, id));
        create index waiver_by_restaurant on waiver (restaurant_id, last_day)
        """,
    ),
    // `Machine` in machines.stet says what these columns mean. README.md has the rule for the rows
    // that are already there.
    db.step(
      "add_machine_given_last_day",
      """
        alter table machine
          add column given_last_day date,
          add column is_overruled boolean not null default false;
        update machine set given_last_day = last_day
          where last_day is not null and not exists (
            select 1 from machine replacement
            where replacement.replaces_id = machine.id
              and replacement.first_day - 1 = machine.last_day
              and (replacement.last_day is null or replacement.last_day >= replacement.first_day));
        update machine set is_overruled = true from machine replaced
          where replaced.id = machine.replaces_id
            and (replaced.last_day is null or replaced.last_day >= machine.first_day)
        """,
    ),
    db.step(
      "index_machine_by_replaced",
      "create index concurrently if not exists machine_by_replaced on machine (replaces_id)",
    ),
    // An older build that was left running may have set last days that break the next rule. Each
    // is kept, as a manager's.
    db.step(
      "keep_stray_last_days",
      """
        update machine set given_last_day = last_day
          where last_day is distinct from least(given_last_day, (
            select min(other.first_day) - 1 from machine other
            where other.replaces_id = machine.id and not other.is_overruled
              and (other.last_day is null or other.last_day >= other.first_day)));
        update machine set is_overruled = true from machine replaced
          where replaced.id = machine.replaces_id and not machine.is_overruled
            and (machine.last_day is null or machine.last_day >= machine.first_day)
            and (replaced.last_day is null or replaced.last_day >= machine.first_day)
        """,
    ),
    // In `least`, a null is no end.
    db_rules.always(
      "last_day_follows_replacements",
      "machine",
      """
        machine.last_day is not distinct from least(machine.given_last_day, (
          select min(other.first_day) - 1 from machine other
          where other.replaces_id = machine.id and not other.is_overruled
            and (other.last_day is null or other.last_day >= other.first_day)))
        """,
    ),
    // The next steps guard rule 2 of NOTES.md, in case a route or another program forgets to.
    // They're plain triggers, since one of db_rules can't call these functions.
    //
    // Postgres's clock and time zones may differ from this program's, and it mustn't refuse what a
    // route allows. So its day turns two hours late, and a zone that it lacks is the last on Earth.
    db.step(
      "create_today_at",
      """
        create function today_in(time_zone text) returns date language plpgsql stable as $$
        declare moment timestamptz := now() - interval '2 hours';
        begin
          return (moment at time zone time_zone)::date;
        exception when invalid_parameter_value then
          return (moment at time zone interval '-12 hours')::date;
        end $$;
        create function today_at(restaurant_id bigint) returns date language sql stable as $$
          select today_in(time_zone) from restaurant where id = restaurant_id
        $$;
        create function refuse() returns trigger language plpgsql as $$
        begin
          raise check_violation using message = 'it broke the rule ' || tg_name, constraint = tg_name;
        end $$
        """,
    ),
    db.step(
      "guard_past_completions",
      """
        create trigger completion_is_not_backdated after insert on completion for each row
          when (new.day < today_at(new.restaurant_id)) execute function refuse();
        create trigger past_completion_is_kept after delete on completion for each row
          when (old.day < today_at(old.restaurant_id)) execute function refuse()
        """,
    ),
    db.step(
      "guard_begun_rollouts",
      """
        create function has_begun(rollout rollout) returns boolean language sql stable as $$
          select exists (
            select 1 from restaurant
            where restaurant.region_id = rollout.region_id
              and greatest(restaurant.first_day, rollout.first_day) <= today_in(time_zone))
        $$;
        create trigger rollout_is_not_backdated after insert on rollout for each row
          when (has_begun(new)) execute function refuse();
        create trigger begun_rollout_is_kept after delete on rollout for each row
          when (has_begun(old)) execute function refuse()
        """,
    ),
    // The days of a span that are over at the restaurant. In `least`, a null is no end.
    db.step(
      "create_past_days",
      """
        create function past_days(restaurant_id bigint, first_day date, last_day date)
        returns daterange language sql stable as $$
          select daterange(first_day, greatest(first_day, least(last_day + 1, today_at(restaurant_id))))
        $$
        """,
    ),
    db.step(
      "guard_past_machines",
      """
        create function past_days(span machine) returns daterange language sql stable as $$
          select past_days(span.restaurant_id, span.first_day, span.last_day)
        $$;
        create trigger machine_is_not_backdated after insert on machine for each row
          when (not isempty(past_days(new))) execute function refuse();
        create trigger past_machine_is_kept after delete on machine for each row
          when (not isempty(past_days(old))) execute function refuse();
        create trigger machine_keeps_its_past after update on machine for each row
          when (past_days(new) <> past_days(old)
            or (new.id, new.restaurant_id, new.kind_id) <> (old.id, old.restaurant_id, old.kind_id))
          execute function refuse()
        """,
    ),
    db.step(
      "guard_past_closures",
      """
        create function past_days(span closure) returns daterange language sql stable as $$
          select past_days(span.restaurant_id, span.first_day, span.last_day)
        $$;
        create function is_headquarters(account_id bigint) returns boolean language sql stable as $$
          select role = 'headquarters' from account where id = account_id
        $$;
        create trigger closure_is_not_backdated after insert on closure for each row
          when (not isempty(past_days(new)) and not is_headquarters(new.recorded_by))
          execute function refuse();
        create trigger past_closure_is_kept after delete on closure for each row
          when (not isempty(past_days(old))) execute function refuse();
        create trigger closure_keeps_its_past after update on closure for each row
          when (past_days(new) <> past_days(old) or new.restaurant_id <> old.restaurant_id)
          execute function refuse()
        """,
    ),
    db.step(
      "guard_past_waivers",
      """
        create function past_days(span waiver) returns daterange language sql stable as $$
          select past_days(span.restaurant_id, span.first_day, span.last_day)
        $$;
        create trigger waiver_is_not_backdated after insert on waiver for each row
          when (not isempty(past_days(new))) execute function refuse();
        create trigger past_waiver_is_kept after delete on waiver for each row
          when (not isempty(past_days(old))) execute function refuse();
        create trigger waiver_keeps_its_past after update on waiver for each row
          when (past_days(new) <> past_days(old)
            or (new.restaurant_id, new.procedure_id, new.machine_id)
              is distinct from (old.restaurant_id, old.procedure_id, old.machine_id))
          execute function refuse()
        """,
    ),
    db.step(
      "guard_past_restaurants",
      """
        create trigger restaurant_is_not_backdated after insert on restaurant for each row
          when (new.first_day < today_in(new.time_zone)) execute function refuse();
        create trigger past_restaurant_is_kept after delete on restaurant for each row
          when (old.first_day < today_in(old.time_zone)) execute function refuse()
        """,
    ),
    db_rules.on_update(
      "restaurant_keeps_its_past",
      "restaurant",
      "new.region_id = old.region_id and new.time_zone = old.time_zone and new.first_day = old.first_day",
    ),
    db_rules.on_update("procedure_is_final", "procedure", "false"),
    // `Machine` explains these columns too. The swaps that are already there are marked, so that no
    // saved last day changes.
    db.step(
      "add_machine_stand_in_day",
      """
        alter table machine
          add column stand_in_day date,
          add column is_older_swap boolean not null default false;
        update machine set is_older_swap = true from machine replaced
          where replaced.id = machine.replaces_id and replaced.replaces_id is not null
            and (replaced.last_day < replaced.first_day
              or (machine.first_day < replaced.first_day
                and (machine.last_day is null or machine.last_day >= machine.first_day)))
        """,
    ),
    db_rules.always(
      "stand_in_day_follows_replacements",
      "machine",
      """
        machine.stand_in_day is not distinct from
          case when machine.last_day < machine.first_day and machine.replaces_id is not null then (
            select min(case when other.last_day < other.first_day then other.stand_in_day
              when not other.is_older_swap then other.first_day end)
            from machine other where other.replaces_id = machine.id) end
        """,
    ),
    db_rules.always(
      "last_day_follows_arrivals",
      "machine",
      """
        machine.last_day is not distinct from least(machine.given_last_day, (
          select min(case when other.last_day < other.first_day then other.stand_in_day
            else other.first_day end) - 1
          from machine other where other.replaces_id = machine.id and not other.is_overruled))
        """,
    ),
    db_rules.drop("last_day_follows_replacements"),
    // An older build would excuse work without a row here, so it mustn't start.
    db.step(
      "create_excuse",
      """
        create table excuse (
          id bigserial primary key,
          restaurant_id bigint not null references restaurant,
          day date not null,
          machine_id bigint,
          recorded_by bigint not null references account,
          recorded_at timestamptz not null default now(),
          foreign key (restaurant_id, machine_id) references machine (restaurant_id, id));
        create unique index excused_once_a_day on excuse (restaurant_id, day, coalesce(machine_id, 0));
        create trigger excuse_is_not_backdated after insert on excuse for each row
          when (new.day < today_at(new.restaurant_id)) execute function refuse();
        create trigger past_excuse_is_kept after delete on excuse for each row
          when (old.day < today_at(old.restaurant_id)) execute function refuse()
        """,
    ).block_rollback(),
    db_rules.on_update("excuse_is_final", "excuse", "false"),
    // An older build would fault a restaurant within a lead time, so it mustn't start.
    db.step(
      "add_revision_lead_days",
      """
        alter table revision
          add column lead_days bigint not null default 0 check (lead_days between 0 and every_days)
        """,
    ).block_rollback(),
    // Nor may one that would ignore credits.
    db.step(
      "create_credit",
      """
        create table credit (
          id bigserial primary key,
          restaurant_id bigint not null references restaurant,
          procedure_id bigint not null,
          machine_id bigint,
          revision bigint not null,
          done_on date not null,
          reason text not null,
          recorded_by bigint not null references account,
          first_day date not null,
          last_day date,
          revoked_by bigint references account,
          constraint credit_is_for_earlier_work check (done_on < first_day),
          foreign key (restaurant_id, machine_id) references machine (restaurant_id, id),
          foreign key (procedure_id, revision) references revision (procedure_id, revision));
        create index credit_by_restaurant on credit (restaurant_id, id);
        create function past_days(span credit) returns daterange language sql stable as $$
          select past_days(span.restaurant_id, span.first_day, span.last_day)
        $$;
        create trigger credit_is_not_backdated after insert on credit for each row
          when (not isempty(past_days(new))) execute function refuse();
        create trigger past_credit_is_kept after delete on credit for each row
          when (not isempty(past_days(old))) execute function refuse();
        create trigger credit_keeps_its_past after update on credit for each row
          when (past_days(new) <> past_days(old)
            or (new.restaurant_id, new.procedure_id, new.machine_id, new.revision, new.done_on)
              is distinct from
              (old.restaurant_id, old.procedure_id, old.machine_id, old.revision, old.done_on))
          execute function refuse()
        """,
    ).block_rollback(),
    // A departure has the last day on which a restaurant follows a region that it was moved from.
    // A stay is a run of days under one region. The one in its present region has no last day.
    //
    // An older build would judge all of a restaurant's past by that region, so it mustn't start.
    db.step(
      "create_departure",
      """
        create table departure (
          restaurant_id bigint not null references restaurant,
          region_id bigint not null references region,
          last_day date not null,
          primary key (restaurant_id, last_day));
        create index departure_by_region on departure (region_id, last_day);
        create view stay as
          select ending.restaurant_id, restaurant.time_zone, ending.region_id, ending.last_day,
            greatest(restaurant.first_day, (
              select max(earlier.last_day) + 1 from departure earlier
              where earlier.restaurant_id = ending.restaurant_id
                and earlier.last_day < coalesce(ending.last_day, 'infinity'))) as first_day
          from (
            select restaurant_id, region_id, last_day from departure
            union all
            select id, region_id, null::date from restaurant) ending
          join restaurant on restaurant.id = ending.restaurant_id
          where ending.last_day is null or ending.last_day >= restaurant.first_day
        """,
    ).block_rollback(),
    db_rules.on_update("departure_is_final", "departure", "false"),
    db_rules.on_delete("departure_is_kept", "departure", "false"),
    // A departure can only end the present stay, so by itself it changes no day's region. The
    // restaurant's region can only change once a departure covers each day that has begun.
    db.step(
      "guard_begun_stays",
      """
        create function ends_present_stay(added departure) returns boolean language sql stable as $$
          select added.region_id = (select region_id from restaurant where id = added.restaurant_id)
            and not exists (
              select 1 from departure
              where restaurant_id = added.restaurant_id and last_day > added.last_day)
        $$;
        create trigger departure_ends_present_stay after insert on departure for each row
          when (not ends_present_stay(new)) execute function refuse();
        create function is_departing(site restaurant) returns boolean language sql stable as $$
          select exists (
            select 1 from departure
            where restaurant_id = site.id and last_day >= today_in(site.time_zone))
        $$;
        create trigger restaurant_keeps_its_past after update on restaurant for each row
          when ((new.region_id <> old.region_id and not is_departing(old))
            or (new.time_zone, new.first_day) <> (old.time_zone, old.first_day))
          execute function refuse();
        create or replace function has_begun(rollout rollout) returns boolean
        language sql stable as $$
          select exists (
            select 1 from stay
            where stay.region_id = rollout.region_id
              and greatest(stay.first_day, rollout.first_day)
                <= least(stay.last_day, today_in(time_zone)))
        $$
        """,
    ),
    db_rules.drop("restaurant_keeps_its_past"),  // The trigger of that name takes its place.
  ]
}
