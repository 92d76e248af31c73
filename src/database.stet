// The database's tables, and the rules that it keeps whoever writes to them.
import server/db
import server/db_rules
import server/idempotency_sql

pub type Migrations {}

// At startup the server runs any of these that it hasn't run before. To change a table, add a step
// at the end, and never edit one that has run.
pub Migrations is db.Schema {
  steps = [
    // Another app has another id, so neither starts on the other's database. Only change it if you
    // copy this project to begin a new app.
    db.app_id("5beaf7e04e81fe33"),
    idempotency_sql.create_table,
    db.step(
      "create_account",
      """
        create table account (
          id bigserial primary key,
          name text not null,
          role text not null,
          token_hash bytea unique);
        insert into account (name, role) values ('admin', 'admin')
        """,
    ),
    db.step(
      "create_decay_table",
      "create table decay_table (id bigserial primary key, name text not null unique)",
    ),
    db.step(
      "create_particle",
      """
        create table particle (
          id bigserial primary key,
          table_id bigint not null references decay_table on delete cascade,
          name text not null,
          charge_thirds integer not null,
          is_stable boolean not null,
          unique (table_id, name),
          unique (table_id, id))
        """,
    ),
    db.step(
      "create_decay",
      """
        create table decay (
          id bigserial primary key,
          table_id bigint not null,
          parent_id bigint not null,
          probability numeric(19, 18) not null check (probability > 0 and probability <= 1),
          unique (table_id, id),
          foreign key (table_id, parent_id) references particle (table_id, id));
        create index decay_by_parent on decay (parent_id);
        create table product (
          table_id bigint not null,
          decay_id bigint not null,
          position integer not null,
          particle_id bigint not null,
          primary key (decay_id, position),
          foreign key (table_id, decay_id) references decay (table_id, id) on delete cascade,
          foreign key (table_id, particle_id) references particle (table_id, id));
        create index product_by_particle on product (particle_id)
        """,
    ),

    // The routes refuse all that these do. These also cover an import, or an edit by hand.
    db_rules.always(
      "decay_conserves_charge",
      "decay",
      """
        (select charge_thirds from particle where particle.id = decay.parent_id)
          = (select sum(particle.charge_thirds)
            from product join particle on particle.id = product.particle_id
            where product.decay_id = decay.id)
        """,
    ),
    db_rules.always(
      "decay_has_two_products",
      "decay",
      "2 <= (select count(*) from product where product.decay_id = decay.id)",
    ),
    db_rules.always(
      "decays_within_certainty",
      "particle",
      """
        (select coalesce(sum(probability), 0) from decay where decay.parent_id = particle.id)
          <= case when is_stable then 0 else 1 end
        """,
    ),

    db.step(
      "create_detector",
      """
        create table detector (
          id bigserial primary key,
          table_id bigint not null references decay_table on delete cascade,
          name text not null,
          unique (table_id, name),
          unique (table_id, id));
        create table efficiency (
          table_id bigint not null,
          detector_id bigint not null,
          particle_id bigint not null,
          chance numeric(19, 18) not null,
          primary key (detector_id, particle_id),
          foreign key (table_id, detector_id) references detector (table_id, id) on delete cascade,
          foreign key (table_id, particle_id) references particle (table_id, id));
        create index efficiency_by_particle on efficiency (particle_id)
        """,
    ),
  ]
}
