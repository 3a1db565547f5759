// What one prospect lives through in an example, on as many strands as it needs.
import ./network { Network, Side }
import ./places { Strand }

// The prospect reaches the node `at`, by one side of the event whose position is `after`.
pub data Event { at: Int, hour: Int, after: Int?, side: Side }

// Only the first event comes after no other.
pub data Story { events: List<Event> = [] }

pub fn Story.along(net: Network, route: [Int]) -> Story {
  var story = Story {}
  _ = story.follow(net, story.add(net, none, :onward, route[0]), route[1..])
  story
}

// Returns the new event's position.
pub fn Story.add(edit self, net: Network, after: Int?, side: Side, at: Int) -> Int {
  hour = if after is some(previous) { @events[previous].end(net) } else { 0 }
  @events.push(Event { at, hour, after, side })
  @events.size - 1
}

// Goes on from an event by whichever sides lead along the route, and returns the last event.
pub fn Story.follow(edit self, net: Network, from: Int, route: [Int]) -> Int {
  var last = from
  for to in route {
    is_started = net.nodes[@events[last].at].side(:started).has(to)
    last = @add(net, last, if is_started { :started } else { :onward }, to)
  }

  last
}

// The hour at which the prospect moves on.
pub fn Event.end(self, net: Network) -> Int { @hour + net.nodes[@at].hours() }

pub fn Story.passes_start(self, net: Network) -> Bool {
  @events.any(event => net.nodes[event.at].kind is :start(_))
}

// Each event's strand. They're numbered in the order that they're started, and only if the story
// passes a start.
pub fn Story.strands(self, net: Network) -> List<Strand> {
  var strands = List.filled(@events.size, Strand {})
  if not @passes_start(net) { return strands }

  var count = 1
  strands[0].number = count
  for i, event in @events {
    previous = event.after else continue
    if event.side == :started {
      count += 1
      strands[previous].starts = count
      strands[i].number = count
    } else {
      strands[i].number = strands[previous].number
    }
  }

  strands
}
