// What a reviewer reads before a launch.
import codec
import format
import json { Json }
import sha256
import ./audit
import ./pages { Page }
import ./connections
import ./journeys
import ./routes { Sequence }
import ./steps { Steps }
import ./warnings { Warning }

// One page of a review. Each but the last has `next`, which asks for the page after it. Only the
// last has the stamp, which a launch quotes to show that they were all read.
pub data Review is Json { stamp: Text?, next: Text?, report: format.Flat<Report> }

pub spec fn Review.is_stamped_for(self, proposed: [Sequence], cap: Int) -> Bool {
  proposed.size > 0 and @stamp == if @next is none { some(stamp_of(proposed, cap)) } else { none }
}

pub data Report {
  name: Text,
  version: Int,
  can_launch: Bool,
  cap: Int,
  most_in_a_week: Int?,
  connected: List<Connected>,
  dormant_handoffs: List<Text>,  // sequences that are handed to or started, but aren't live
  warnings: List<Warning>,
  steps: Steps,
}

pub Report is Json { writes_null = true }

pub data Connected { name: Text, version: Int }

pub spec fn Report.is_true_of(self, proposed: [Sequence], cap: Int, is_first_page: Bool) -> Bool {
  proposed.first() is some(draft)
    and @name == draft.name
    and @version == draft.version
    and @steps == draft.steps
    and @cap == cap
    and (every warning in @warnings { warning.is_true_of(proposed, cap) })
    and (if is_first_page { @can_launch == not pages.blocks(@warnings) })
    // Whatever keeps the rules can launch. Nothing else can, given that the others keep them.
    and (if routes.are_safe(proposed, cap) { @can_launch })
    and (if @can_launch and routes.are_safe(proposed[1..], cap) { routes.are_safe(proposed, cap) })
    // The week is counted over some of the sequences, which have every route through the draft.
    and any covered: [Sequence] {
      (every sequence in covered { proposed.has(sequence) })
        and connections.cover_first(covered, proposed)
        and audit.counts_week(@most_in_a_week, @warnings, covered, cap, is_first_page)
    }
}

// `after` isn't from this review, as it is now.
pub data Changed {}

// `proposed` is the draft, and then every other sequence that's live. `after` is a page's `next`.
pub fn of(
  proposed: [Sequence],
  cap: Int,
  after: Str? = none,
  page_steps: Int = pages.max_steps_shown,
) -> Review {
  require not proposed.is_empty()
  claim if succeeds { result.report.value.is_true_of(proposed, cap, after is none) }
  claim if routes.are_safe(proposed, cap) and after is none { succeeds }
  claim if succeeds { result.is_stamped_for(proposed, cap) }

  scope = scope_of(proposed, cap)
  stamp = scope.stamp()
  from = if after is some(cursor) { position_of(cursor, stamp) else fail Changed {} } else { 0 }

  connected = scope.sequences
  draft = connected[0]
  joined = journeys.join(connected)
  proof routes.fewer_are_safe(connected, proposed, cap)
  found = audit.run(joined, cap, Page { from, steps: page_steps })
  proof connections.decide_safety(connected, proposed, cap)
  prove every warning in found.warnings { warning.is_true_of(proposed, cap) } by {
    warnings.stays_true(warning, connected, proposed, cap)
  }

  report = Report {
    name: draft.name,
    version: draft.version,
    can_launch: found.can_launch,
    cap,
    most_in_a_week: found.most_in_a_week,
    connected: connected[1..].map(other => Connected { name: other.name, version: other.version }),
    dormant_handoffs: scope.dormant_handoffs,
    warnings: take found.warnings,
    steps: draft.steps,
  }

  next = found.next.map(position => cursor_at(position, stamp))
  Review { stamp: if next is none { stamp } else { none }, next, report: format.Flat(report) }
}

// The first warning of that review, if it blocks a launch and can be shown.
pub fn first_blocker(proposed: [Sequence], cap: Int) -> List<Warning> {
  require not proposed.is_empty()
  claim every warning in result { warning.is_true_of(proposed, cap) }

  connected = connections.of_first(proposed)
  found = audit.first_blocker(journeys.join(connected), cap)
  prove every warning in found { warning.is_true_of(proposed, cap) } by {
    warnings.stays_true(warning, connected, proposed, cap)
  }

  found
}

// A cursor is tied to the stamp, so that pages of different reviews can't be read as one.
fn cursor_at(position: Int, stamp: Str) -> Text {
  "{position}-{codec.hex(sha256.sha256("{position} {stamp}"))}"
}

fn position_of(cursor: Str, stamp: Str) -> Int? {
  position = try cursor.cut('-').0.to_int()
  if cursor == cursor_at(position, stamp) { position } else { none }
}

// All that a report is made from. The draft comes first, and then the sequences connected to it.
data Scope is Json { sequences: List<Sequence>, dormant_handoffs: List<Text>, cap: Int }

fn scope_of(proposed: [Sequence], cap: Int) -> Scope {
  require not proposed.is_empty()
  claim result.sequences.size > 0 and result.sequences[0] == proposed[0] and result.cap == cap
  claim every sequence in result.sequences { proposed.has(sequence) }
  claim connections.cover_first(result.sequences, proposed)

  sequences = connections.of_first(proposed)
  names = Set.of(proposed.map(sequence => sequence.name[..]))
  targets = Set.of(sequences.flat_map(sequence => steps.targets(sequence.steps)))
  dormant_handoffs = targets.difference(names).map(name => copy name)
  Scope { sequences, dormant_handoffs, cap }
}

fn Scope.stamp(self) -> Text { codec.hex(sha256.sha256(json.encode(self))) }

pub fn stamp_of(proposed: [Sequence], cap: Int) -> Text {
  require not proposed.is_empty()

  scope_of(proposed, cap).stamp()
}
