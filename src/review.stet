// What a reviewer reads before a launch.
import codec
import format
import json { Json }
import sha256
import ./audit
import ./routes { Sequence }
import ./steps { Steps }
import ./warnings { Warning }
import ./journeys

// The stamp is a hash of the report. A launch quotes it, to show which report was read.
pub data Review is Json { stamp: Text, report: format.Flat<Report> }

pub data Report {
  name: Text,
  version: Int,
  can_launch: Bool,
  cap: Int,
  most_in_a_week: Int?,
  connected: List<Connected>,
  dormant_handoffs: List<Text>,  // sequences that are handed to, but aren't live
  warnings: List<Warning>,
  steps: Steps,
}

pub Report is Json { writes_null = true }

pub data Connected { name: Text, version: Int }

// `proposed` is the draft, and then every other sequence that's live.
pub fn of(proposed: [Sequence], cap: Int) -> Review {
  require not proposed.is_empty()

  draft = proposed[0]
  connected = journeys.connected_to_first(proposed)
  joined = journeys.join(connected)
  found = audit.run(joined, cap)

  names = Set.of(proposed.map(sequence => copy sequence.name))
  targets = Set.of(connected.flat_map(sequence => steps.targets(sequence.steps)))
  report = Report {
    name: draft.name,
    version: draft.version,
    can_launch: not found.warnings.any(warning => warning.blocks_launch),
    cap,
    most_in_a_week: found.most_in_a_week,
    connected: connected[1..].map(other => Connected { name: other.name, version: other.version }),
    dormant_handoffs: targets.difference(names).keys(),
    warnings: take found.warnings,
    steps: draft.steps,
  }

  Review { stamp: codec.hex(sha256.sha256(json.encode(report))), report: format.Flat(report) }
}
