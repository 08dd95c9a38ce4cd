// The tables. Every statement in the program is checked against them.
import tasks
import server/db

pub type Migrations {}

// At startup the server runs any of these that it hasn't run before. To change a table, add a step
// at the end, and never edit one that has run.
pub Migrations is db.Schema {
  steps = [
    // Another app has another id, so neither starts on the other's database.
    db.app_id("dd9a7e64241d3c7d"),
    db.step(
      "create_account",
      """
        create table account (
          id bigserial primary key,
          name text not null unique,
          role text not null,
          supplier text,
          token_hash bytea not null unique,
          constraint supplier_is_named check ((role = 'supplier') = (supplier is not null)))
        """,
    ),
    db.step(
      "create_chart",
      """
        create table chart (id text primary key);
        create table chart_size (
          chart_id text not null references chart,
          position int not null,
          name text not null,
          also text[] not null,
          primary key (chart_id, name),
          unique (chart_id, position))
        """,
    ),
    db.step(
      "create_model",
      """
        create table model (
          id text primary key,
          name text not null,
          supplier text not null,
          chart_id text not null references chart,
          unique (id, chart_id));
        create index model_by_supplier on model (supplier, id)
        """,
    ),
    db.step(
      "create_order",
      """
        create table shop_order (
          id text primary key,
          shopper text not null,
          sold_on date not null,
          return_days int not null);
        create table pair (
          order_id text not null references shop_order on delete cascade,
          number int not null,
          model_id text not null,
          chart_id text not null,
          size text not null,
          sent_on date not null,
          return_by date not null,
          primary key (order_id, number),
          foreign key (model_id, chart_id) references model (id, chart_id) on update cascade,
          constraint size_is_on_chart foreign key (chart_id, size) references chart_size
            deferrable initially deferred);
        create index pair_by_model on pair (model_id)
        """,
    ),
    db.step(
      "add_returns",
      """
        alter table pair
          add return_id text unique,
          add reason text,
          add returned_on date,
          add constraint return_is_whole check (num_nulls(return_id, reason, returned_on) in (0, 3)),
          add constraint returned_in_window check (returned_on between sent_on and return_by)
        """,
    ),
    db.step(
      "add_exchanges",
      """
        alter table pair
          add exchanged_for text,
          add replaces text unique references pair (return_id) deferrable initially deferred,
          add constraint exchange_is_a_return check (exchanged_for is null or return_id is not null)
        """,
    ),
    // An older build would let a used label move.
    db.step(
      "create_used_label",
      """
        create table used_label (
          order_id text not null references shop_order on delete cascade,
          return_id text references pair (return_id) deferrable initially deferred,
          model_id text not null,
          label text not null,
          size text not null);
        create index used_label_by_order on used_label (order_id);
        create index used_label_by_return on used_label (return_id);
        create index used_label_by_model on used_label (model_id)
        """,
    ).block_rollback(),
    // The position has no default, so an older build that's still serving can't save a wrong one.
    db.step(
      "add_half_sizes",
      """
        alter table chart_size add half boolean not null default false, add position_in_halves int;
        update chart_size set position_in_halves = 2 * position + 1;
        alter table chart_size alter position_in_halves set not null
        """,
    ),
    // It's null until the order's window is changed.
    db.step("add_loaded_return_days", "alter table shop_order add loaded_return_days int"),
    // An older build couldn't read or save a pair.
    db.step(
      "create_sold_size",
      """
        alter table pair drop chart_id;
        create index pair_by_model_and_size on pair (model_id, size);
        drop index pair_by_model;
        create table sold_size (
          model_id text not null,
          size text not null,
          chart_id text not null,
          primary key (model_id, size));
        create index sold_size_by_chart on sold_size (chart_id, size);
        insert into sold_size
          select distinct model_id, size, chart_id from pair join model on model.id = pair.model_id;
        alter table sold_size
          add foreign key (model_id, chart_id) references model (id, chart_id) on update cascade,
          add constraint size_is_on_chart foreign key (chart_id, size) references chart_size
            deferrable initially deferred;
        alter table pair
          add constraint size_is_sold foreign key (model_id, size) references sold_size
        """,
    ).block_rollback(),
    db.step(
      "index_used_label_by_label",
      """
        create index used_label_by_label on used_label (label, model_id);
        drop index used_label_by_model
        """,
    ),
  ]
}

// A database that has gone silent counts as down, sooner than a monitor would give up waiting.
pub fn is_reachable() -> Bool {
  tasks.limit_waits(5s, () => db.one<Int>("select 1") is not none) catch _ { false }
}
