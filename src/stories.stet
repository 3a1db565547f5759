// What one prospect lives through in an example, on as many strands as it needs.
import ./journeys { Journeys }
import ./network { Network, Side }
import ./places { Strand }
import ./routes { Sequence, Spot }

// The prospect reaches the node `at`, by one side of the event whose position is `after`.
pub data Event { at: Int, hour: Int, after: Int?, side: Side }

// Only the first event comes after no other.
pub data Story { events: List<Event> = [] }

// A story that's in order of time. Its problem begins at the event `from`, and what comes before
// that is its lead-in.
pub data Example { story: Story, from: Int }

// One path, on which `route` shows the problem.
pub fn Example.along(net: Network, lead_in: [Int], route: [Int]) -> Example {
  claim result.story.nodes() == lead_in + route and result.from == lead_in.size
  claim result.emails(net) == net.emails_on(route)

  Example { story: Story.along(net, lead_in + route), from: lead_in.size }
}

pub fn Example.count_emails(self, net: Network) -> Int {
  claim result == @emails(net)

  @story.events.map(event => event.at)[@from..].count(at => net.nodes[at].kind is :email)
}

// Two routes from a start: `route` from its `side`, and `other_route` from the other.
pub data Fork { start: Int, side: Side, route: List<Int>, other_route: List<Int> }

pub fn Fork.flipped(self) -> Fork {
  Fork { start: @start, side: @side.other(), route: @other_route, other_route: @route }
}

// It's in order of time, and within an hour the events of `route` come first.
pub fn Fork.story(self, net: Network, lead_in: [Int]) -> Story {
  var story = Story.along(net, lead_in + [@start])
  for (side, route) in [(@side, @route[..]), (@side.other(), @other_route[..])] {
    _ = story.follow(net, story.add(net, lead_in.size, side, route[0]), route[1..])
  }

  story.in_order()
}

pub fn Story.along(net: Network, route: [Int]) -> Story {
  claim result.nodes() == route

  var story = Story {}
  _ = story.follow(net, story.add(net, none, :onward, route[0]), route[1..])
  story
}

// Returns the new event's position.
pub fn Story.add(edit self, net: Network, after: Int?, side: Side, at: Int) -> Int {
  hour = if after is some(previous) { @events[previous].end(net) } else { 0 }
  @events.push(Event { at, hour, after, side })
  @events.size - 1
}

// Goes on from an event by whichever sides lead along the route, and returns the last event.
pub fn Story.follow(edit self, net: Network, from: Int, route: [Int]) -> Int {
  claim @nodes() == (old self).nodes() + route

  var last = from
  for to in route {
    is_started = net.nodes[@events[last].at].side(:started).has(to)
    last = @add(net, last, if is_started { :started } else { :onward }, to)
  }

  last
}

// Sorts the events by their hours. Those of one hour stay in the order that they were added.
pub fn Story.in_order(self) -> Story {
  order = List.filled_by(@events.size, i => i).sorted_by(i => @events[i].hour)
  var positions = List.filled(order.size, 0)
  for position, i in order { positions[i] = position }

  Story {
    events: order.map(i => Event {
      ..@events[i],
      after: @events[i].after.map(it => positions[it]),
    }),
  }
}

// Whether a prospect could live through these events, in this order, from the first one.
pub fn Story.can_happen(self, net: Network) -> Bool {
  claim if result { are_in_network(@events, net) }

  var is_taken = List.filled(@events.size, [false; 2])  // for each side of each event
  for i, event in @events {
    invariant are_in_network(@events[..i], net)
    invariant is_taken.size == @events.size and every earlier in @events[..i] {
      if earlier.after is some(it) { 0 <= it < i and is_taken[it][Int(earlier.side)] }
    }

    if not 0 <= event.at < net.nodes.size or (event.after is none) != (i == 0) { return false }
    previous = event.after else continue
    if not 0 <= previous < i or is_taken[previous][Int(event.side)] { return false }
    is_taken[previous][Int(event.side)] = true
    if not net.nodes[@events[previous].at].side(event.side).has(event.at) { return false }
    if event.hour != @events[previous].end(net) or event.hour < @events[i - 1].hour { return false }
  }

  true
}

// The hours from the event `from` to the end of the last wait on one of its sides.
pub fn Story.hours_beyond(self, net: Network, from: Int, side: Side) -> Int {
  var is_on_side = List<Bool>(), hours = 0
  for i, event in @events {
    is_on_side.push(
      event.after is some(it) and (is_on_side[it] or (it == from and event.side == side))
    )
    if is_on_side[i] { hours = max(hours, event.end(net) - @events[from].hour) }
  }

  hours
}

// Whether the prospect first unsubscribes at this hour, if at all, and every later branch heeds
// that.
pub fn Story.heeds_unsubscribe(self, joined: Journeys, hour: Int) -> Bool {
  @events.all(event => {
    if event.hour < hour {
      return joined.network.nodes[event.at].kind is not :unsubscribe
    }

    event.hour == hour or not joined.needs_subscriber(event.at)
  })
}

// The hour at which the prospect moves on.
pub fn Event.end(self, net: Network) -> Int { @hour + net.nodes[@at].hours() }

pub fn Story.is_one_path(self) -> Bool {
  claim result == are_one_path(@events)

  for i in 1..@events.size {
    if @events[i].after != i - 1 { return false }
  }

  true
}

pub fn Story.passes_start(self, net: Network) -> Bool {
  @events.any(event => net.nodes[event.at].kind is :start(_))
}

// The limit on a whole story, with its lead-in, only applies if it has strands.
pub fn Story.is_too_long(self, net: Network, max_steps: Int) -> Bool {
  @events.size > max_steps and @passes_start(net)
}

// Each event's strand. They're numbered in the order that they're started, and only if the story
// passes a start.
pub fn Story.strands(self, net: Network) -> List<Strand> {
  var strands = List.filled(@events.size, Strand {})
  if not @passes_start(net) { return strands }

  starts_shown = Set.of(@events.filter(it => it.side == :started).filter_map(it => it.after))
  var count = 1
  for i, event in @events {
    strands[i].number = match event.after {
      none => 1
      some(previous) => if event.side == :started {
        strands[previous].starts
      } else {
        strands[previous].number
      }
    }

    if starts_shown.has(i) {
      count += 1
      strands[i].starts = count
    }
  }

  strands
}

// ## Terms for claims

pub spec fn Story.nodes(self) -> [Int] { @events.map(event => event.at) }

// The emails that come after the lead-in.
pub spec fn Example.emails(self, net: Network) -> Int {
  if not 0 <= @from <= @story.events.size { return 0 }
  net.emails_on(@story.nodes()[@from..])
}

pub spec fn are_one_path(events: [Event]) -> Bool {
  every i in 1..events.size { events[i].after == i - 1 }
}

// Each event but the first follows an earlier one, which nothing else follows on that side.
spec fn branch_in_order(events: [Event]) -> Bool {
  every i in 1..events.size {
    events[i].after is some(previous)
      and 0 <= previous < i
      and events[i - 1].hour <= events[i].hour
      and every j in 1..i {
        events[j].after != events[i].after or events[j].side != events[i].side
      }
  }
}

pub spec fn are_in_network(events: [Event], net: Network) -> Bool {
  branch_in_order(events)
    and (every event in events { net.has(event.at) })
    and every i in 1..events.size {
      events[i].after is some(previous)
        and net.nodes[events[previous].at].side(events[i].side).has(events[i].at)
        and events[i].hour == events[previous].hour + net.hours_at(events[previous].at)
    }
}

// Whether a prospect could be at each of these spots at its event's hour, from the beginning of a
// sequence.
pub spec fn can_be_lived(sequences: [Sequence], events: [Event], spots: [Spot]) -> Bool {
  spots.size > 0
    and events.size == spots.size
    and spots[0].is_beginning()
    and branch_in_order(events)
    and (every spot in spots { spot.is_in(sequences) })
    and (every i in 1..events.size {
      every j in 0..i { events[j].hour <= events[i].hour }
    })
    and every i in 1..events.size {
      events[i].after is some(previous)
        and events[i].hour == events[previous].hour + spots[previous].hours()
        and if events[i].side == :started {
          spots[previous].starts(spots[i])
        } else {
          spots[previous].goes_on_to(spots[i])
        }
    }
}

pub proof fn is_lived_as_written(joined: Journeys, events: [Event], spots: [Spot]) {
  require are_in_network(events, joined.network), spots.size > 0, events.size == spots.size
  require spots[0].is_beginning(), every i, event in events { spots[i] == joined.spots[event.at] }
  claim can_be_lived(joined.sequences, events, spots)
}
