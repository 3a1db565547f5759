// Joins sequences into one network by their handoffs and starts, and remembers which step each node
// came from.
import ./network { Kind, Network, Node, Sides }
import ./routes { Sequence, Spot }
import ./steps { Step }

// The node where the first sequence begins. Nodes are in the order of the sequences and their
// steps.
pub const first_beginning = 0

// The network has a node for each spot, at the same position.
pub type Journeys {
  pub readonly sequences: [Sequence],
  pub readonly spots: List<Spot>,
  pub readonly network: Network,
  numbers: Map<Address, List<Int>>,
}
  claim lists_every_spot(@spots, @sequences)
  claim mirrors(@network, @spots)

pub spec fn lists_every_spot(spots: [Spot], sequences: [Sequence]) -> Bool {
  every spot: Spot { spots.has(spot) == spot.is_in(sequences) }
}

// Each node does what its spot does, and leads just where that does.
pub spec fn mirrors(net: Network, spots: [Spot]) -> Bool {
  net.nodes.size == spots.size
    and every at, spot in spots { is_node_for(net.nodes[at], spot, spots) }
}

spec fn is_node_for(node: Node, spot: Spot, spots: [Spot]) -> Bool {
  (node.kind is :email) == spot.is_email()
    and (node.kind is :unsubscribe) == spot.is_unsubscribe()
    and (node.kind is :start(_)) == (spot.step is :start(_))
    and node.hours() == spot.hours()
    and every at, to in spots {
      node.next.has(at) == spot.leads_to(to)
        and node.side(:onward).has(at) == spot.goes_on_to(to)
        and node.side(:started).has(at) == spot.starts(to)
    }
}

// A handoff to a sequence that isn't among these ends its route, and a start of one starts nothing.
pub fn join(sequences: [Sequence]) -> Journeys {
  claim result.sequences == sequences

  spots = spots_of(sequences)
  numbers = number_by_address(spots)
  nodes = spots.map(spot => node_for(spot, numbers))
  Journeys { sequences, spots, network: Network { nodes }, numbers }
}

fn spots_of(sequences: [Sequence]) -> List<Spot> {
  claim lists_every_spot(result, sequences)

  var spots = List<Spot>()
  for sequence in sequences { spots.append(spots_of_sequence(sequence)) }

  spots
}

fn spots_of_sequence(sequence: Sequence) -> List<Spot> {
  claim every spot: Spot {
    result.has(spot)
      == (spot.sequence == sequence and sequence.steps.has(spot.step) and spot.has_own_arm())
  }

  var spots = List<Spot>()
  for step in sequence.steps { spots.append(spots_of_step(sequence, step)) }

  spots
}

fn spots_of_step(sequence: Sequence, step: Step) -> List<Spot> {
  claim every spot: Spot {
    result.has(spot) == (spot.sequence == sequence and spot.step == step and spot.has_own_arm())
  }

  var spots: List<Spot> = [Spot { sequence, step, arm: none }]
  if step is :branch(branch) {
    spots.append(branch.arms.map(arm => Spot { sequence, step, arm }))
  }

  spots
}

// How one spot names those that follow it.
type Address = first(sequence: Str) | step(sequence: Str, id: Str) | arms(sequence: Str, id: Str)

spec fn is_at(spot: Spot, address: Address) -> Bool {
  match address {
    :first(name) => spot.sequence.name == name and spot.is_beginning()
    :step(name, id) => spot.sequence.name == name and spot.step.id() == id and spot.arm is none
    :arms(name, id) => spot.sequence.name == name and spot.step.id() == id and spot.arm is not none
  }
}

spec fn lists_by_address(numbers: Map<Address, List<Int>>, spots: [Spot]) -> Bool {
  every address: Address {
    every at: Int {
      (numbers.get(address) is some(found) and found.has(at))
        == (0 <= at < spots.size and is_at(spots[at], address))
    }
  }
}

fn number_by_address(spots: [Spot]) -> Map<Address, List<Int>> {
  claim lists_by_address(result, spots)

  var numbers = Map<Address, List<Int>>()
  for at, spot in spots {
    invariant lists_by_address(numbers, spots[..at])

    (name, id) = (spot.sequence.name[..], spot.step.id())
    if spot.arm is not none {
      numbers.get_or_insert(:arms(name, id), []).push(at)
    } else {
      numbers.get_or_insert(:step(name, id), []).push(at)
      if id == spot.sequence.steps[0].id() { numbers.get_or_insert(:first(name), []).push(at) }
    }
  }

  numbers
}

fn node_for(spot: Spot, numbers: Map<Address, List<Int>>) -> Node {
  onward = numbers_at(address_after(spot), numbers)
  match spot.step {
    :email(_) => Node { kind: :email, next: onward }
    :wait(wait) => Node { kind: :wait(wait.hours), next: onward }
    :branch(_) if spot.arm?.when == :unsubscribed => Node { kind: :unsubscribe, next: onward }
    :branch(_) | :handoff(_) => Node { kind: :other, next: onward }
    :start(start) => {
      sides = Sides { onward, started: numbers_at(Address.first(start.sequence), numbers) }
      Node { next: sides.onward + sides.started, kind: :start(sides) }
    }
  }
}

fn address_after(spot: Spot) -> Address? {
  name = spot.sequence.name[..]
  if spot.arm is some(arm) { return :step(name, try arm.next) }
  match spot.step {
    :email(email) => :step(name, try email.next)
    :wait(wait) => :step(name, try wait.next)
    :branch(branch) => :arms(name, branch.id)
    :handoff(handoff) => :first(handoff.sequence)
    :start(start) => :step(name, try start.next)
  }
}

fn numbers_at(named: Address?, numbers: Map<Address, List<Int>>) -> List<Int> {
  address = named else return []
  if numbers.get(address) is some(found) { return found }
  if address is not :first(_) { panic("a saved sequence has every step that it names") }
  []
}

pub fn Journeys.beginning_of(self, sequence: Str) -> Int {
  (@numbers.get(:first(sequence)) else panic("only a sequence that was joined is looked up"))[0]
}

// Where this node's own sequence begins.
pub fn Journeys.own_beginning(self, at: Int) -> Int { @beginning_of(@spots[at].sequence.name) }

pub fn Journeys.is_beginning(self, at: Int) -> Bool {
  spot = @spots[at]
  spot.arm is none and spot.step.id() == spot.sequence.steps[0].id()
}

// At a later hour than an unsubscribe, a branch takes its own `unsubscribed` arm, and no other.
pub fn Journeys.needs_subscriber(self, at: Int) -> Bool {
  claim 0 <= at < @spots.size and result == @spots[at].needs_subscriber()

  spot = @spots[at]
  spot.arm is some(arm)
    and arm.when != :unsubscribed
    and spot.step is :branch(branch)
    and branch.arms.any(other => other.when == :unsubscribed)
}
