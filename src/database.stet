// The tables. Every statement in the program is checked against them.
import server/db

pub type Migrations {}

// At startup the server runs any of these that it hasn't run before. To change a table, add a step
// at the end, and never edit one that has run.
pub Migrations is db.Schema {
  steps = [
    // Another app has another id, so neither starts on the other's database.
    db.app_id("dd9a7e64241d3c7d"),
    db.step(
      "create_account",
      """
        create table account (
          id bigserial primary key,
          name text not null unique,
          role text not null,
          supplier text,
          token_hash bytea not null unique,
          constraint supplier_is_named check ((role = 'supplier') = (supplier is not null)))
        """,
    ),
    db.step(
      "create_chart",
      """
        create table chart (id text primary key);
        create table chart_size (
          chart_id text not null references chart,
          position int not null,
          name text not null,
          also text[] not null,
          primary key (chart_id, name),
          unique (chart_id, position))
        """,
    ),
    db.step(
      "create_model",
      """
        create table model (
          id text primary key,
          name text not null,
          supplier text not null,
          chart_id text not null references chart,
          unique (id, chart_id));
        create index model_by_supplier on model (supplier, id)
        """,
    ),
  ]
}
