// The tables. Every statement in the program is checked against them when it's tested.
import server/db
import server/db_rules
import server/idempotency_sql

pub type Migrations {}

// At startup the server runs any of these that it hasn't run before. To change a table, add a step
// at the end, and never edit one that has run.
pub Migrations is db.Schema {
  steps = [
    // Another app has another id, so neither starts on the other's database. Only change it if you
    // copy this project to begin a new app.
    db.app_id("99b123d4a97d2d91"),
    idempotency_sql.create_table,
    db.step(
      "create_section",
      """
        create table section (
          id bigserial primary key,
          name text not null,
          name_key text not null unique)
        """,
    ),
    db.step(
      "create_account",
      """
        create table account (
          id bigserial primary key,
          name text not null,
          role text not null,
          token_hash bytea unique);
        insert into account (name, role) values ('Owner', 'owner')
        """,
    ),
    db.step(
      "create_ingredient",
      """
        create table ingredient (
          id bigserial primary key,
          name text not null,
          name_key text not null unique,
          unit text not null,
          is_cut boolean not null)
        """,
    ),
    db.step(
      "create_purchase",
      """
        create table purchase (
          id bigserial primary key,
          ingredient_id bigint not null references ingredient,
          day date not null,
          quantity numeric(9, 3) not null check (quantity > 0),
          paid numeric(12, 2) not null check (paid > 0));
        create index purchase_by_ingredient on purchase (ingredient_id, day);
        create index purchase_by_day on purchase (day, id)
        """,
    ),
    db.step(
      "create_yield",
      """
        create table yield (
          id bigserial primary key,
          ingredient_id bigint not null references ingredient,
          day date not null,
          raw numeric(9, 3) not null,
          usable numeric(9, 3) not null check (usable > 0 and usable <= raw));
        create index yield_by_ingredient on yield (ingredient_id, day);
        create index yield_by_day on yield (day, id)
        """,
    ),
    db.step(
      "create_dish",
      """
        create table dish (
          id bigserial primary key,
          section_id bigint not null references section,
          name text not null,
          name_key text not null,
          unique (section_id, name_key));
        create table menu_price (
          dish_id bigint not null references dish,
          since date not null,
          price numeric(12, 2) not null check (price > 0),
          primary key (dish_id, since))
        """,
    ),
    db.step(
      "create_recipe_line",
      """
        create table recipe_line (
          dish_id bigint not null references dish,
          since date not null,
          ingredient_id bigint not null references ingredient,
          quantity numeric(7, 3) not null check (quantity > 0),
          primary key (dish_id, since, ingredient_id))
        """,
    ),
    db.step(
      "create_absence",
      """
        create table absence (
          id bigserial primary key,
          dish_id bigint not null references dish,
          first_night date not null,
          last_night date check (last_night >= first_night),
          shift text);
        create index absence_by_dish on absence (dish_id, id)
        """,
    ),
    db.step(
      "create_platter",
      """
        create table platter (id bigserial primary key, name text not null);
        create table platter_part (
          platter_id bigint not null references platter,
          dish_id bigint not null references dish,
          portions numeric(5, 2) not null check (portions > 0),
          primary key (platter_id, dish_id))
        """,
    ),
    db.step(
      "create_check",
      """
        create table guest_check (
          number text primary key,
          night date not null,
          shift text not null,
          lines jsonb not null,
          discount numeric(12, 2) not null check (discount >= 0),
          total numeric(12, 2) not null);
        create index check_by_night on guest_check (night, number);
        create table sale (
          check_number text not null references guest_check on delete cascade,
          line integer not null,
          dish_id bigint not null references dish,
          portions numeric(8, 2) not null check (portions > 0),
          revenue numeric(12, 2) not null check (revenue >= 0),
          primary key (check_number, line, dish_id))
        """,
    ),
    db_rules.always(
      "parts_equal_check",
      "guest_check",
      "total = (select sum(revenue) from sale where check_number = guest_check.number)",
    ),
    // A stored token of account 1's moves to an account of its own, where it can be withdrawn.
    db.step(
      "first_owner_has_no_stored_token",
      """
        with cleared as (
          update account set token_hash = null from account was
          where account.id = 1 and was.id = 1 and was.token_hash is not null
          returning was.token_hash)
        insert into account (name, role, token_hash)
          select 'Owner (second token)', 'owner', token_hash from cleared;
        alter table account add constraint first_owner_has_no_stored_token
          check (id <> 1 or token_hash is null)
        """,
    ).ignorable(),
    // A stored number that no path can hold gets _ for each dot, and a suffix to keep it unique.
    db.step(
      "renumber_unreachable_checks",
      """
        with renamed as (
          select number as was, left(translate(number, '.', '_'), 31) || '-' || md5(number) as number
          from guest_check
          where string_to_array(translate(number, chr(92) || ';', '//'), '/') && array['.', '..']),
        moved as (
          update sale set check_number = renamed.number from renamed where check_number = renamed.was)
        update guest_check set number = renamed.number from renamed
        where guest_check.number = renamed.was
        """,
    ).ignorable(),
    // An older build would let deleted checks come back, so it mustn't start.
    db.step(
      "create_deleted_check",
      """
        create table deleted_check (like guest_check);
        create index deleted_check_by_number on deleted_check (number)
        """,
    ).block_rollback(),
    db_rules.on_delete(
      "deleted_check_is_remembered",
      "guest_check",
      """
        exists (select 1 from deleted_check
          where number = old.number and night = old.night and shift = old.shift
            and lines = old.lines and discount = old.discount and total = old.total)
        """,
    ),
    db.step(
      "sale_follows_its_check",
      """
        alter table sale drop constraint sale_check_number_fkey,
          add constraint sale_check_number_fkey foreign key (check_number) references guest_check
            on update cascade on delete cascade not valid
        """,
    ).ignorable(),
    db.step("validate_sale_check", "alter table sale validate constraint sale_check_number_fkey")
      .ignorable(),
    db_rules.on_update(
      "only_check_number_changes",
      "guest_check",
      """
        new.night = old.night and new.shift = old.shift and new.lines = old.lines
          and new.discount = old.discount and new.total = old.total
        """,
    ).ignorable(),
    // An older build would count a renumbered check again under its old number, so it mustn't
    // start.
    db.step(
      "create_check_alias",
      """
        create table check_alias (check_id bigserial, like guest_check, primary key (check_id, number));
        create index check_alias_by_number on check_alias (number)
        """,
    ).block_rollback(),
    db_rules.on_update(
      "old_check_number_is_remembered",
      "guest_check",
      """
        new.number = old.number or exists (select 1 from check_alias was
          join check_alias became on became.check_id = was.check_id
          where was.number = old.number and became.number = new.number
            and was.night = old.night and was.shift = old.shift and was.total = old.total)
        """,
    ),
    // Two checks whose lines only differ in order may both have a number as an alias. If one is
    // stored under it, that's the one that had it last.
    db.step(
      "alias_is_its_last_holders",
      """
        delete from check_alias was
        using check_alias kept join guest_check using (number, night, shift, lines, discount, total)
        where was.number = kept.number and was.check_id <> kept.check_id
          and was.night = kept.night and was.shift = kept.shift
          and was.discount = kept.discount and was.total = kept.total
          and array(select jsonb_array_elements(was.lines) order by 1)
            = array(select jsonb_array_elements(kept.lines) order by 1)
        """,
    ).ignorable(),
  ]
}
