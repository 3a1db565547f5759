// Keeps a resume from making a loop or a repeated offer live that no reviewer has seen. A launch's
// review shows those among what's live with it. So the versions on all the loops and repeats
// through a stopped version have to have been live at once.
import sql { Row }
import server/db { Tx }
import ./access { Reviewer }
import ./connections
import ./involved
import ./journeys
import ./routes { Sequence }

// A time for which a sequence's latest launched version was live. Ids go up as spells begin, and
// `last_id` is the latest that had begun when this one ended.
pub data Spell is Row { name: Text, id: Int, last_id: Int? }

pub fn begin(edit tx: Tx, reviewer: Reviewer, sequence: Sequence) {
  spells = access.spells_for_reviewer(reviewer)
  tx.execute("delete from {spells} where name = {sequence.name} and version <> {sequence.version}")
  tx.execute("insert into {spells} (name, version) values ({sequence.name}, {sequence.version})")
}

pub fn end(edit tx: Tx, reviewer: Reviewer, name: Str) {
  tx.execute("""
    update {access.spells_for_reviewer(reviewer)}
    set last_id = (select max(latest.id) from {access.spells()} latest)
    where name = {name} and last_id is null
    """)
}

// Each sequence's spells, in order.
pub data History { spells: Map<Text, List<Spell>> }

pub fn load(edit tx: Tx) -> History {
  all = tx.all<Spell>("select name, id, last_id from {access.spells()} order by id")
  History { spells: all.group_by(spell => copy spell.name) }
}

// `proposed` is a stopped version, and then all that's live. If the versions on its loops and
// repeats have never all been live at once, this names the others among them.
pub fn History.unreviewed(self, proposed: [Sequence]) -> List<Text>? {
  require not proposed.is_empty()

  connected = connections.of_first(proposed)
  if @were_live_at_once(connected.map(sequence => sequence.name[..])) { return none }

  others = involved.with_first(journeys.join(connected))
  if @were_live_at_once([proposed[0].name[..]] + others.map(name => name[..])) { return none }
  others
}

// Moves on to the next time that one of them was live, until all of them are.
fn History.were_live_at_once(self, names: [Str]) -> Bool {
  if names.size == 1 { return true }

  var time = 0
  loop {
    tried = time
    for name in names {
      own = @spells.get(name) else return false
      next =
        own.first_where(spell => spell.last_id is not some(last) or last >= time) else return false
      time = max(time, next.id)
    }

    if time == tried { return true }
  }
}
