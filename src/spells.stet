// Keeps a resume from making a loop or a repeated offer live that no reviewer has seen. A launch's
// review shows those among what's live with it, so the new ones are those that run through versions
// which have never been live at once.
import sql { Row }
import server/db { Tx }
import ./access { Reviewer }
import ./connections
import ./journeys { Journeys }
import ./loops { Laps }
import ./offers
import ./routes { Sequence }

// A time for which a sequence's latest launched version was live. Ids go up as spells begin, and
// `last_id` is the latest that had begun when this one ended.
pub data Spell is Row { name: Text, id: Int, last_id: Int? }

pub fn begin(edit tx: Tx, reviewer: Reviewer, sequence: Sequence) {
  spells = access.spells_for_reviewer(reviewer)
  tx.execute("delete from {spells} where name = {sequence.name} and version <> {sequence.version}")
  tx.execute("insert into {spells} (name, version) values ({sequence.name}, {sequence.version})")
}

pub fn end(edit tx: Tx, reviewer: Reviewer, name: Str) {
  tx.execute("""
    update {access.spells_for_reviewer(reviewer)}
    set last_id = (select max(latest.id) from {access.spells()} latest)
    where name = {name} and last_id is null
    """)
}

// Each sequence's spells, in order.
pub data History { spells: Map<Text, List<Spell>> }

pub fn load(edit tx: Tx) -> History {
  all = tx.all<Spell>("select name, id, last_id from {access.spells()} order by id")
  History { spells: all.group_by(spell => copy spell.name) }
}

// `proposed` is a stopped version, and then all that's live.
pub fn History.has_seen_problems_of(self, proposed: [Sequence]) -> Bool {
  require not proposed.is_empty()

  connected = connections.of_first(proposed)
  if @were_live_at_once(connected.map(sequence => sequence.name[..])) { return true }

  // These are the laps and the repeats that a review of it would show.
  joined = journeys.join(connected)
  links = joined.network.graph()
  is_after = links.descendants(joined.only_beginning())
  laps = Laps.new(joined, links, at => is_after[at])
  finder = offers.Finder.new(joined)
  laps.starts.all(start => @has_seen(joined, laps.from(start)))
    and offers.emails_by_offer(joined).all(emails => match finder.repeat(emails) {
      none => true
      some(:along(route)) => @has_seen(joined, route)
      some(:beside(fork)) => @has_seen(joined, [fork.start] + fork.route + fork.other_route)
    })
}

// A problem that the stopped version has no part in is live already.
fn History.has_seen(self, joined: Journeys, nodes: [Int]) -> Bool {
  var names = nodes.map(at => joined.spots[at].sequence.name[..])
  names.dedup()
  not names.has(joined.sequences[0].name) or @were_live_at_once(names)
}

// Moves on to the next time that one of them was live, until all of them are.
fn History.were_live_at_once(self, names: [Str]) -> Bool {
  if names.size == 1 { return true }

  var time = 0
  loop {
    tried = time
    for name in names {
      own = @spells.get(name) else return false
      next =
        own.first_where(spell => spell.last_id is not some(last) or last >= time) else return false
      time = max(time, next.id)
    }

    if time == tried { return true }
  }
}
