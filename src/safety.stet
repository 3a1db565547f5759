// The gate for whatever goes live. A launch or a change of the cap can only be saved with a
// Cleared, and only `clear` makes one.
import ./routes { Sequence }
import ./network { Network }
import ./pacing
import ./unsubscribes
import ./week
import ./journeys

// Sequences that may all be live together under this cap.
pub type Cleared { pub readonly sequences: List<Sequence>, pub readonly cap: Int }
  claim is_safe(journeys.join(@sequences).network, @cap)

pub spec fn is_safe(net: Network, cap: Int) -> Bool {
  week.stays_within(net, cap) and pacing.every_loop_waits(net) and unsubscribes.are_final(net)
}

pub fn clear(take sequences: List<Sequence>, cap: Int) -> Cleared? {
  claim if result is some(cleared) { cleared.sequences == old sequences and cleared.cap == cap }

  net = journeys.join(sequences).network
  paced = try pacing.find(net)
  if week.busiest(net, paced).emails > cap { return none }
  if not unsubscribes.leaks(net).is_empty() { return none }
  Cleared { sequences, cap }
}

// ## The harm, as a prospect would see it
// These follow one prospect along a route of any length, and don't depend on how it was checked.

// Of any emails that arrive less than seven days from first to last, there are at most `cap`.
pub proof fn inbox_is_never_flooded(net: Network, cap: Int, route: [Int], first: Int, last: Int) {
  require is_safe(net, cap), net.is_route(route)
  require 0 <= first <= last < route.size, net.is_email(route[last])
  require net.hours_on(route[..last]) - net.hours_on(route[..first]) < 7 * 24
  claim net.emails_on(route[first..last + 1]) <= cap

  stretch_is_safe(net, cap, route[first..last + 1])
}

pub proof fn leaving_is_final(net: Network, cap: Int, route: [Int], left: Int, later: Int) {
  require is_safe(net, cap), net.is_route(route), 0 <= left <= later < route.size
  require net.nodes[route[left]].kind is :unsubscribe
  claim not net.is_email(route[later])

  stretch_is_safe(net, cap, route[left..later + 1])
}

proof fn stretch_is_safe(net: Network, cap: Int, stretch: [Int]) {
  require is_safe(net, cap), net.is_route(stretch), stretch.size > 0
  claim if net.hours_on(stretch) < 7 * 24 { net.emails_on(stretch) <= cap }
  claim if net.nodes[stretch[0]].kind is :unsubscribe { net.emails_on(stretch) == 0 }
}
