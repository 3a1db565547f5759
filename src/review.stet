// What a reviewer reads before a launch.
import codec
import format
import json { Json }
import sha256
import ./audit
import ./connections
import ./journeys
import ./routes { Sequence }
import ./steps { Steps }
import ./warnings { Warning }

// The stamp is a hash of the report. A launch quotes it, to show which report was read.
pub data Review is Json { stamp: Text, report: format.Flat<Report> }

pub data Report {
  name: Text,
  version: Int,
  can_launch: Bool,
  cap: Int,
  most_in_a_week: Int?,
  connected: List<Connected>,
  dormant_handoffs: List<Text>,  // sequences that are handed to, but aren't live
  warnings: List<Warning>,
  steps: Steps,
}

pub Report is Json { writes_null = true }

pub data Connected { name: Text, version: Int }

pub spec fn Report.is_true_of(self, proposed: [Sequence], cap: Int) -> Bool {
  proposed.first() is some(draft)
    and @name == draft.name
    and @version == draft.version
    and @steps == draft.steps
    and @cap == cap
    and (every warning in @warnings { warning.is_true_of(proposed, cap) })
    and @can_launch == not audit.blocks(@warnings)
    // Whatever keeps the rules can launch. Nothing else can, given that the others keep them.
    and (if routes.are_safe(proposed, cap) { @can_launch })
    and (if @can_launch and routes.are_safe(proposed[1..], cap) { routes.are_safe(proposed, cap) })
    // The week is counted over some of the sequences, which have every route through the draft.
    and any covered: [Sequence] {
      (every sequence in covered { proposed.has(sequence) })
        and connections.cover_first(covered, proposed)
        and audit.counts_week(@most_in_a_week, @warnings, covered, cap)
    }
}

// `proposed` is the draft, and then every other sequence that's live.
pub fn of(proposed: [Sequence], cap: Int) -> Review {
  require not proposed.is_empty()
  claim if succeeds { result.report.value.is_true_of(proposed, cap) }
  claim if routes.are_safe(proposed, cap) { succeeds }
  claim if succeeds { result.stamp == stamp_of(result.report.value) }

  draft = proposed[0]
  connected = connections.of_first(proposed)
  joined = journeys.join(connected)
  found = audit.run(joined, cap)
  proof routes.fewer_are_safe(connected, proposed, cap)
  proof connections.decide_safety(connected, proposed, cap)
  prove every warning in found.warnings { warning.is_true_of(proposed, cap) } by {
    warnings.stays_true(warning, connected, proposed, cap)
  }

  names = Set.of(proposed.map(sequence => sequence.name[..]))
  targets = Set.of(connected.flat_map(sequence => steps.targets(sequence.steps)))
  report = Report {
    name: draft.name,
    version: draft.version,
    can_launch: not found.warnings.any(warning => warning.blocks_launch),
    cap,
    most_in_a_week: found.most_in_a_week,
    connected: connected[1..].map(other => Connected { name: other.name, version: other.version }),
    dormant_handoffs: targets.difference(names).map(name => copy name),
    warnings: take found.warnings,
    steps: draft.steps,
  }

  Review { stamp: stamp_of(report), report: format.Flat(report) }
}

fn stamp_of(report: Report) -> Text { codec.hex(sha256.sha256(json.encode(report))) }
