// The database's tables, and the rules that it keeps whoever writes to them.
import server/db
import server/idempotency_sql

pub type Migrations {}

// At startup the server runs any of these that it hasn't run before. To change a table, add a step
// at the end, and never edit one that has run.
pub Migrations is db.Schema {
  steps = [
    // Another app has another id, so neither starts on the other's database. Only change it if you
    // copy this project to begin a new app.
    db.app_id("5beaf7e04e81fe33"),
    idempotency_sql.create_table,
    db.step(
      "create_account",
      """
        create table account (
          id bigserial primary key,
          name text not null,
          role text not null,
          token_hash bytea unique);
        insert into account (name, role) values ('admin', 'admin')
        """,
    ),
    db.step(
      "create_decay_table",
      "create table decay_table (id bigserial primary key, name text not null unique)",
    ),
    db.step(
      "create_particle",
      """
        create table particle (
          id bigserial primary key,
          table_id bigint not null references decay_table on delete cascade,
          name text not null,
          charge_thirds integer not null,
          is_stable boolean not null,
          unique (table_id, name),
          unique (table_id, id))
        """,
    ),
  ]
}
