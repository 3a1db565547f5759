// The tables.
import server/db

pub type Migrations {}

// At startup the server runs any of these that it hasn't run before. To change a table, add a step
// at the end, and never edit one that has run.
pub Migrations is db.Schema {
  steps = [
    // Another app has another id, so neither starts on the other's database.
    db.app_id("c9f444943681bed9"),
    db.step(
      "create_account",
      """
        create table account (
          id bigserial primary key,
          name text not null unique,
          role text not null,
          token_hash bytea unique);
        insert into account (name, role) values ('admin', 'reviewer')
        """,
    ),
    db.step(
      "create_sequence",
      """
        create table sequence (
          name text primary key,
          owner_id bigint not null references account,
          version bigint not null default 1,
          draft jsonb not null);
        create index sequence_by_owner on sequence (owner_id)
        """,
    ),
    db.step(
      "create_policy",
      """
        create table policy (
          is_only_row boolean primary key default true check (is_only_row),
          weekly_cap bigint not null check (weekly_cap >= 0));
        insert into policy (weekly_cap) values (5)
        """,
    ),

    // A live sequence has its own copy of the steps, so that editing the draft doesn't change it.
    db.step(
      "create_launch",
      """
        create table launch (
          name text primary key references sequence,
          version bigint not null,
          steps jsonb not null,
          reviewer_id bigint not null references account,
          launched_at timestamptz not null default now())
        """,
    ),

    // ADMIN_TOKEN is the only way to sign in as the admin.
    db.step(
      "admin_has_no_stored_token",
      """
        update account set token_hash = null where id = 1;
        alter table account add constraint admin_has_no_stored_token
          check (id <> 1 or token_hash is null)
        """,
    ).ignorable(),

    // The launch that a stop took down. An older build would launch without clearing it, and a
    // later resume would then put back the wrong version.
    db.step(
      "create_stopped",
      """
        create table stopped (
          name text primary key references sequence on delete cascade,
          version bigint not null,
          steps jsonb not null,
          reviewer_id bigint not null references account,
          launched_at timestamptz not null)
        """,
    ).block_rollback(),

    // When each version that's live or stopped has been live. See spells.stet.
    db.step(
      "create_spell",
      """
        create table spell (
          id bigserial primary key,
          name text not null references sequence on delete cascade,
          version bigint not null,
          last_id bigint);
        create index spell_by_name on spell (name);
        insert into spell (name, version) select name, version from launch
        """,
    ),
  ]
}
