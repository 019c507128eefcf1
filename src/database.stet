// The tables.
import server/db
import server/idempotency_sql

pub type Migrations {}

// At startup the server runs any of these that it hasn't run before. To change a table, add a step
// at the end, and never edit one that has run.
pub Migrations is db.Schema {
  steps = [
    // Another app has another id, so neither starts on the other's database.
    db.app_id("e9488358eff4ff96"),
    idempotency_sql.create_table,
    db.step(
      "create_account",
      """
        create table account (
          id bigserial primary key,
          name text not null,
          role text not null,
          token_hash bytea unique);
        insert into account (name, role) values ('owner', 'owner')
        """,
    ),
    db.step(
      "create_site",
      "create table site (id bigserial primary key, name text not null unique)",
    ),
    db.step(
      "create_hive_and_box",
      """
        create table hive (tag text primary key);
        create table box (tag text primary key, empty_grams bigint not null)
        """,
    ),
    db.step(
      "create_bloom",
      """
        create table bloom (
          id bigserial primary key,
          site_id bigint not null references site,
          flower text not null,
          starts_at timestamptz not null,
          ends_at timestamptz not null check (starts_at < ends_at),
          constraint one_bloom_at_a_time exclude using gist (
            int8range(site_id, site_id, '[]') with &&, tstzrange(starts_at, ends_at) with &&));
        create index on bloom (site_id, ends_at)
        """,
    ),
    db.step(
      "create_move",
      """
        create table move (
          id bigserial primary key,
          site_id bigint not null references site,
          at timestamptz not null,
          recorded_by bigint not null references account,
          unique (id, at));
        create table arrival (
          move_id bigint not null,
          hive text not null references hive,
          at timestamptz not null,
          primary key (hive, at),
          foreign key (move_id, at) references move (id, at) on delete cascade);
        create index on arrival (move_id)
        """,
    ),
    db.step(
      "create_swap",
      """
        create table swap (
          id bigserial primary key,
          at timestamptz not null,
          recorded_by bigint not null references account,
          unique (id, at));
        create table placement (
          swap_id bigint not null,
          box text not null references box,
          hive text references hive,
          at timestamptz not null,
          primary key (box, at),
          foreign key (swap_id, at) references swap (id, at) on delete cascade);
        create index on placement (swap_id)
        """,
    ),
    db.step(
      "create_weighing",
      """
        create table weighing (
          id bigserial primary key,
          box text not null references box,
          at timestamptz not null,
          grams bigint not null,
          recorded_by bigint not null references account,
          unique (box, at))
        """,
    ),
    db.step(
      "create_feeding",
      """
        create table feeding (
          id bigserial primary key,
          feed text not null,
          starts_at timestamptz not null,
          ends_at timestamptz check (starts_at <= ends_at),
          recorded_by bigint not null references account);
        create table fed_hive (
          feeding_id bigint not null references feeding on delete cascade,
          hive text not null references hive,
          primary key (hive, feeding_id));
        create index on fed_hive (feeding_id)
        """,
    ),
    db.step(
      "create_extraction",
      """
        create table extraction (
          id bigserial primary key,
          at timestamptz not null,
          recorded_by bigint not null references account,
          unique (id, at));
        create table extracted_box (
          extraction_id bigint not null,
          box text not null references box,
          at timestamptz not null,
          primary key (box, at),
          foreign key (extraction_id, at) references extraction (id, at) on delete cascade);
        create index on extracted_box (extraction_id);
        create table drum (id bigserial primary key, tag text not null unique);
        create table pour (
          extraction_id bigint not null references extraction on delete cascade,
          drum_id bigint not null references drum,
          grams bigint not null check (grams > 0),
          primary key (extraction_id, drum_id));
        create index on pour (drum_id)
        """,
    ),
    db.step(
      "create_review",
      """
        create table review (
          id bigserial primary key,
          drum_id bigint not null references drum on delete cascade,
          decision text not null,
          fingerprints text[] not null,
          note text not null,
          reviewed_by bigint not null references account,
          at timestamptz not null default now());
        create index on review (drum_id, id)
        """,
    ),
    db.step(
      "create_requirement",
      """
        create table requirement (
          id bigserial primary key,
          buyer text not null,
          flower text not null,
          min_percent bigint not null)
        """,
    ),
    db.step(
      "create_payment_and_price",
      """
        create table payment (
          id bigserial primary key,
          site_id bigint not null references site,
          at timestamptz not null,
          kind text not null,
          cents bigint not null,
          note text not null);
        create table price (flower text primary key, cents_per_kg bigint not null)
        """,
    ),
    add_review_extraction_ids,
    name_extractions_in_fingerprints,
    end_first_owners_stored_token,
    plain_spaces_in_flowers,
    create_hold_turn_and_last_extraction,
    free_erased_drums_tags,
    add_feeding_ended_by,
    drop_review_extraction_ids,
  ]
}

// ## Upgrades
// These meet rows that an older build wrote. Each has a name, so that a test can start before it.

// Older reviews are given all of their drum's extractions, so that no status changes.
pub const add_review_extraction_ids = db.step(
  "add_review_extraction_ids",
  """
    alter table review add column extraction_ids bigint[] not null default array[]::bigint[];
    update review set extraction_ids =
      array(select extraction_id from pour where pour.drum_id = review.drum_id)
    """,
)

// Fingerprints now end with their extractions' ids, so nothing reads extraction_ids after this.
// The last step may have given a review pours that it never saw. If its lists don't line up,
// it's left as it is, and its drum is held again.
pub const name_extractions_in_fingerprints = db.step(
  "name_extractions_in_fingerprints",
  """
    update review set fingerprints = named.fingerprints
    from (
      select review.id, array_agg(
        case when strpos(fingerprint, '-') > 0 then fingerprint
          else concat_ws('-', fingerprint, extraction_id) end
        order by place) as fingerprints
      from review, unnest(fingerprints, array(select unnest(extraction_ids) order by 1))
        with ordinality as hold (fingerprint, extraction_id, place)
      where fingerprint is not null
      group by review.id
      having bool_and(split_part(fingerprint, '-', 2) in ('', concat(extraction_id)))
    ) named
    where named.id = review.id
    """,
)

// The first owner's only token is the setting OWNER_TOKEN.
pub const end_first_owners_stored_token = db.step(
  "end_first_owners_stored_token",
  """
    update account set token_hash = null where id = 1;
    alter table account add check (id <> 1 or token_hash is null)
    """,
)

// Stored names have to match new ones. If a flower has prices under several spellings, only one
// can be renamed, and the rest stay in the list for the owner to remove.
pub const plain_spaces_in_flowers = db.step(
  "plain_spaces_in_flowers",
  """
    create table renamed_flower as
      select flower as old_name, regexp_replace(flower,
        '[\\s\\u0085\\u00a0\\u1680\\u2000-\\u200a\\u2028\\u2029\\u202f\\u205f\\u3000]+',
        ' ', 'g') as new_name
      from (select flower from bloom
        union select flower from requirement union select flower from price) named;
    update bloom set flower = new_name from renamed_flower where flower = old_name;
    update requirement set flower = new_name from renamed_flower where flower = old_name;
    update price set flower = new_name
    from (
      select new_name, min(old_name) as old_name
      from renamed_flower join price on flower = old_name
      group by new_name having not bool_or(old_name = new_name)
    ) free
    where flower = old_name;
    drop table renamed_flower
    """,
)

// src/holds.stet locks these two rows. No extraction is dated after last_extraction.at, which
// is set at the commit so that it's locked briefly.
pub const create_hold_turn_and_last_extraction = db.step(
  "create_hold_turn_and_last_extraction",
  """
    create table hold_turn (taken bigint not null);
    insert into hold_turn values (0);
    create table last_extraction (at timestamptz not null);
    create function note_extraction() returns trigger language plpgsql as $$
      begin update last_extraction set at = new.at where at < new.at; return null; end $$;
    create constraint trigger note_extraction after insert or update on extraction
      deferrable initially deferred for each row execute function note_extraction();
    insert into last_extraction select coalesce(max(at), '-infinity') from extraction
    """,
)

// A drum used to outlast its honey if a crew erased it while it was held or rejected.
pub const free_erased_drums_tags = db.step(
  "free_erased_drums_tags",
  "delete from drum where not exists (select 1 from pour where pour.drum_id = drum.id)",
)

// Nothing says who ended the older feedings.
pub const add_feeding_ended_by = db.step(
  "add_feeding_ended_by",
  "alter table feeding add column ended_by bigint references account",
)

// The build before this step doesn't use the column either, so it can still be run.
pub const drop_review_extraction_ids =
  db.step("drop_review_extraction_ids", "alter table review drop column extraction_ids").ignorable()
