// Joins sequences into one network by their handoffs, and remembers which step each node came from.
import json { Json }
import ./network { Kind, Network, Node }
import ./steps { Condition, Step, Steps }

// Its steps have no flaw, since a draft with one is never saved.
pub data Sequence { name: Text, version: Int, steps: Steps }

pub type Action = email | wait | branch | arm | handoff

// A node, in a marketer's words. A branch is one node, and each of its arms is another.
pub data Place is Json {
  sequence: Text,
  step: Text,
  action: Action,
  subject: Text? = none,
  offer: Text? = none,
  hours: Int? = none,
  when: Condition? = none,
  note: Text? = none,
  to: Text? = none,
}

// `places` has one for each node. The first sequence begins at node 0.
pub data Journeys { network: Network, places: List<Place>, starts: Map<Text, Int> }

// A handoff to a sequence that isn't among these ends its route.
pub fn join(sequences: [Sequence]) -> Journeys {
  var starts = Map<Text, Int>(), size = 0
  for sequence in sequences {
    starts[sequence.name] = size
    size += steps.total_size(sequence.steps)
  }

  var nodes = List<Node>(), places = List<Place>()
  for sequence in sequences {
    numbers = number_steps(sequence.steps, nodes.size)
    for step in sequence.steps {
      nodes.append(nodes_of(step, numbers, starts))
      places.append(places_of(step, sequence.name))
    }
  }

  Journeys { network: Network { nodes }, places, starts }
}

// The number of each step's node, by the step's id.
fn number_steps(all: [Step], first: Int) -> Map<Text, Int> {
  var numbers = Map<Text, Int>(), next = first
  for step in all {
    numbers[step.id()] = next
    next += step.size()
  }

  numbers
}

fn nodes_of(step: Step, numbers: Map<Text, Int>, starts: Map<Text, Int>) -> List<Node> {
  match step {
    :email(email) => [node_before(email.next, :email, numbers)]
    :wait(wait) => [node_before(wait.next, :wait(wait.hours), numbers)]
    :handoff(handoff) => {
      next: List<Int> = if starts.get(handoff.sequence) is some(start) { [start] } else { [] }
      [Node { kind: :other, next }]
    }
    :branch(branch) => {
      first_arm = number_of(branch.id, numbers) + 1
      fork = Node { kind: :other, next: List.filled_by(branch.arms.size, i => first_arm + i) }
      [fork] + branch.arms.map(arm => {
        node_before(
          arm.next,
          if arm.when == :unsubscribed { :unsubscribe } else { :other },
          numbers,
        )
      })
    }
  }
}

fn node_before(next: Str?, kind: Kind, numbers: Map<Text, Int>) -> Node {
  Node { kind, next: if next is some(id) { [number_of(id, numbers)] } else { [] } }
}

fn number_of(id: Str, numbers: Map<Text, Int>) -> Int {
  numbers.get(id) else panic("a saved sequence has every step that it names")
}

fn places_of(step: Step, sequence: Str) -> List<Place> {
  place = Place { sequence, step: step.id(), action: :branch }
  match step {
    :email(email) => [Place { ..place, action: :email, subject: email.subject, offer: email.offer }]
    :wait(wait) => [Place { ..place, action: :wait, hours: wait.hours }]
    :handoff(handoff) => [Place { ..place, action: :handoff, to: handoff.sequence }]
    :branch(branch) => {
      arms =
        branch.arms.map(arm => Place { ..copy place, action: :arm, when: arm.when, note: arm.note })
      [place] + arms
    }
  }
}

// The sequences that share a journey with the first: itself, those that can lead a prospect to it,
// and those that it can lead a prospect to. They keep their order.
pub fn connected_to_first(sequences: [Sequence]) -> List<Sequence> {
  joined = join(sequences)
  links = joined.network.graph()
  is_first = joined.only_start()
  (is_after, is_before) = (links.descendants(is_first), links.ancestors(is_first))
  sequences.filter(sequence => {
    start = joined.start_of(sequence.name)
    is_after[start] or is_before[start]
  })
}

// A flag for each node, which is only set where the first sequence begins.
pub fn Journeys.only_start(self) -> List<Bool> { List.filled_by(@places.size, at => at == 0) }

pub fn Journeys.start_of(self, sequence: Str) -> Int {
  @starts.get(sequence) else panic("only a sequence that was joined is looked up")
}
