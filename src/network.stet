// Sequences with their names taken away: numbered nodes, and the ways from each to the next. The
// searches work on these.
import graph { Graph }
import ./steps { Hours }

// `unsubscribe` is the arm of a branch that a prospect takes by unsubscribing.
pub type Kind = email | wait(Hours) | unsubscribe | start(Sides) | other

pub type Side = onward | started

pub fn Side.other(self) -> Side {
  if self == :onward { :started } else { :onward }
}

pub data Sides { onward: List<Int>, started: List<Int> }

// A route goes on to any one of `next`, and ends if there's none. A prospect takes both sides of a
// start, so its `next` has them both.
pub data Node { kind: Kind, next: List<Int> }
  where kind is not :start(sides)
    or (sides.onward.all(to => next.has(to)) and sides.started.all(to => next.has(to)))

pub fn Node.side(self, side: Side) -> [Int] {
  match side {
    :onward => if @kind is :start(sides) { sides.onward } else { @next }
    :started => if @kind is :start(sides) { sides.started } else { @next[..0] }
  }
}

pub fn Node.hours(self) -> Hours {
  if @kind is :wait(hours) { hours } else { 0 }
}

pub fn Node.emails(self) -> Int {
  if @kind is :email { 1 } else { 0 }
}

pub data Network { nodes: List<Node> }
  where every node in nodes {
    every to in node.next { 0 <= to < nodes.size }
  }

pub fn Network.graph(self) -> Graph { Graph.of(@nodes, (edges, node) => edges.add_all(node.next)) }

pub fn Network.has_starts(self) -> Bool { @nodes.any(node => node.kind is :start(_)) }

// A start that has both its sides. `side` begins at the node `one`, and the other at `other`.
pub data Parting { start: Int, side: Side, one: Int, other: Int }

fn Parting.flipped(self) -> Parting {
  Parting { start: @start, side: @side.other(), one: @other, other: @one }
}

// Each is listed both ways round.
pub fn Network.partings(self) -> List<Parting> {
  var found = List<Parting>()
  for start, node in @nodes {
    :start(sides) = node.kind else continue
    if sides.started.first() is some(one) and sides.onward.first() is some(other) {
      found.push(Parting { start, side: :started, one, other })
    }
  }

  found + found.map(it => it.flipped())
}

// For each node, those that lead to it.
pub fn Network.predecessors(self) -> List<List<Int>> {
  claim @are_predecessors(result)

  var found = List.filled(@nodes.size, List<Int>())
  for at, node in @nodes {
    for done, next in node.next {
      invariant every to, sources in found {
        every from: Int {
          sources.has(from)
            == ((0 <= from < at and @nodes[from].next.has(to))
              or (from == at and node.next[..done].has(to)))
        }
      }

      found[next].push(at)
    }
  }

  found
}

pub fn Network.can_follow(self, route: [Int]) -> Bool {
  claim result == @is_route(route)

  for i, at in route {
    if not 0 <= at < @nodes.size { return false }
    if i > 0 and not @nodes[route[i - 1]].next.has(at) { return false }
  }

  true
}

// `starts` and all that they lead to, nearest first. `links` lists what each number leads to.
pub fn reachable(starts: [Int], links: [List<Int>]) -> Set<Int> {
  claim every start in starts { result.has(start) }
  claim every from, targets in links {
    if result.has(from) {
      every to in targets { result.has(to) }
    }
  }

  claim every i, at in result.keys() {
    starts.has(at) or any j in 0..i {
      links.get(result.keys()[j]) is some(targets) and targets.has(at)
    }
  }

  graph.reachable(starts, at => copy links.get(at) else [])
}

// The largest of these nodes' values, or 0.
pub fn most_of(values: [Int], choices: [Int]) -> Int {
  claim is_most_of(values, choices, result)

  var most = 0
  for at in choices { most = max(most, values[at]) }

  most
}

pub spec fn is_most_of(values: [Int], choices: [Int], most: Int) -> Bool {
  most >= 0
    and (every at in choices { 0 <= at < values.size and values[at] <= most })
    and (most == 0 or any at in choices { values[at] == most })
}

// ## Terms for claims
// A route is the nodes that a prospect passes, in order. It may begin and end anywhere, so any
// stretch of a route is a route too.

pub spec fn Network.has(self, at: Int) -> Bool { 0 <= at < @nodes.size }

pub spec fn Network.are_predecessors(self, lists: [List<Int>]) -> Bool {
  lists.size == @nodes.size and every to, sources in lists {
    every from: Int {
      sources.has(from) == (@has(from) and @nodes[from].next.has(to))
    }
  }
}

pub spec fn Network.is_route(self, route: [Int]) -> Bool {
  (every at in route { @has(at) })
    and every i in 1..route.size { @nodes[route[i - 1]].next.has(route[i]) }
}

pub spec fn Network.is_lap(self, route: [Int]) -> Bool {
  route.last() is some(last) and @has(last) and @nodes[last].next.has(route[0])
}

pub spec fn Network.begins_unsubscribed(self, route: [Int]) -> Bool {
  route.size > 0 and @has(route[0]) and @nodes[route[0]].kind is :unsubscribe
}

pub spec fn Network.is_email(self, at: Int) -> Bool { @has(at) and @nodes[at].kind is :email }

pub spec fn Network.hours_at(self, at: Int) -> Int {
  if @has(at) and @nodes[at].kind is :wait(hours) { hours } else { 0 }
}

pub spec fn Network.emails_on(self, route: [Int]) -> Int { route.count(at => @is_email(at)) }

pub spec fn Network.hours_on(self, route: [Int]) -> Int { route.sum(at => @hours_at(at)) }
