// Statements that put rows in the tables, as another program or an older build might have. The
// admin owns every sequence and made every launch. Steps are given as JSON, since some are meant
// to be unreadable.
import sql

pub const one_email: Str = `[{"type":"email","id":"e","subject":"Hello"}]`

// A loop without a wait, for a sequence that's called `spin`.
pub const spin: Str = `[{"type":"handoff","id":"go","sequence":"spin"}]`

// From "s1" on.
pub fn numbered(count: Int) -> List<Text> { List.filled_by(count, at => "s{at + 1}") }

pub fn drafts(names: [Text], steps: Str, version: Int = 1) -> Sql {
  """
    insert into sequence (name, owner_id, version, draft)
    select name, 1, {version}, {steps}::text::jsonb from unnest({names}::text[]) name
    """
}

// Their drafts have to be there already.
pub fn launches(names: [Text], steps: Str, version: Int = 1) -> Sql {
  """
    insert into launch (name, version, steps, reviewer_id)
    select name, {version}, {steps}::text::jsonb, 1 from unnest({names}::text[]) name
    """
}

// Version 1 of a sequence whose draft is there already.
pub fn stopped(name: Str, steps: Str) -> Sql {
  "insert into stopped values ({name}, 1, {steps}::text::jsonb, 1, now())"
}

// Sequences that are live, with the same steps as their drafts.
pub fn live(names: [Text], steps: Str, version: Int = 1) -> List<Sql> {
  [drafts(names, steps, version), launches(names, steps, version)]
}
