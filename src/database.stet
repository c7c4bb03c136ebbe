// The tables.
import server/db
import server/db_rules
import server/idempotency_sql

pub type Migrations {}

// At startup the server runs any of these that it hasn't run before. To change a table, add a step
// at the end, and never edit one that has run.
pub Migrations is db.Schema {
  steps = [
    db.app_id("95e3fd184e32462f"),
    idempotency_sql.create_table,
    db.step(
      "create_account",
      """
        create table account (
          id bigserial primary key,
          name text not null unique,
          role text not null check (role in ('team', 'maintainer')),
          token_hash bytea unique);
        insert into account (name, role) values ('admin', 'maintainer')
        """,
    ),
    db.step(
      "create_image",
      """
        create table image (
          id bigserial primary key,
          owner_id bigint not null references account,
          name text not null,
          parent_id bigint references image check (parent_id < id),
          layers integer not null,
          depth integer not null,
          submitted_at timestamptz not null default now());
        create index image_by_name on image (owner_id, name, id);
        create table layer (
          image_id bigint not null references image,
          number integer not null,
          submitted text not null,
          primary key (image_id, number));
        create table lineage (
          image_id bigint not null references image,
          ancestor_id bigint not null references image check (ancestor_id <= image_id),
          primary key (image_id, ancestor_id));
        create index lineage_by_ancestor on lineage (ancestor_id, image_id)
        """,
    ),
    db.step(
      "create_trace",
      """
        create table trace (
          image_id bigint not null references image,
          path text collate "C" not null,
          edition text collate "C" not null,
          fate text not null check (fate in ('visible', 'buried', 'replaced')),
          was text check (was in ('visible', 'buried', 'replaced')),
          origin_image bigint not null,
          origin_layer integer not null,
          origin_path text not null,
          placed_image bigint not null,
          placed_layer integer not null,
          primary key (image_id, path, edition));
        create index trace_by_edition on trace (edition, image_id)
        """,
    ),
    db.step(
      "create_flag",
      """
        create table flag (
          id bigserial primary key,
          file text not null,
          editions text[] not null,
          reason text not null,
          raised_at timestamptz not null default now(),
          withdrawn_at timestamptz)
        """,
    ),
    db.step(
      "create_dependency",
      """
        create table dependency (
          image_id bigint not null references image,
          source_id bigint not null references image check (source_id < image_id),
          primary key (image_id, source_id))
        """,
    ),
    db.step(
      "create_usage",
      """
        create table usage (account_id bigint primary key references account, bytes bigint not null)
        """,
    ),

    // An image never changes once it's saved. Its own row can't be deleted while the rest is there.
    db_rules.on_update("image_is_final", "image", "false").ignorable(),
    db_rules.on_update("layer_is_final", "layer", "false").ignorable(),
    db_rules.on_update("lineage_is_final", "lineage", "false").ignorable(),
    db_rules.on_update("dependency_is_final", "dependency", "false").ignorable(),
    db_rules.on_update("trace_is_final", "trace", "false").ignorable(),
    db_rules.on_delete("layer_is_kept", "layer", "false").ignorable(),
    db_rules.on_delete("lineage_is_kept", "lineage", "false").ignorable(),
    db_rules.on_delete("dependency_is_kept", "dependency", "false").ignorable(),
    db_rules.on_delete("trace_is_kept", "trace", "false").ignorable(),

    // Changing or removing a flag would clear images without anyone having withdrawn it.
    db_rules.on_update(
      "flag_is_only_withdrawn",
      "flag",
      """
        (new.id, new.file, new.editions, new.reason, new.raised_at)
          = (old.id, old.file, old.editions, old.reason, old.raised_at)
        and (old.withdrawn_at is null or new.withdrawn_at = old.withdrawn_at)
        """,
    ).ignorable(),
    db_rules.on_delete("flag_is_kept", "flag", "false").ignorable(),

    // Postgres samples rows, so it mostly sees large images. Left to itself, it expects every image
    // to be one, and reads the whole table to find a few files. This says to expect 1,000 rows
    // each.
    db.step(
      "expect_small_images",
      "alter table trace alter column image_id set (n_distinct = -0.001); analyze trace",
    ).ignorable(),

    // The admin's only token is ADMIN_TOKEN, so that changing it shuts out whoever had the last.
    db.step(
      "admin_has_no_stored_token",
      """
        update account set token_hash = null where id = 1;
        alter table account add constraint admin_has_no_stored_token check (id <> 1 or token_hash is null)
        """,
    ).ignorable(),

    db.step(
      "create_retirement",
      "create table retirement (image_id bigint primary key references image)",
    ),
  ]
}
