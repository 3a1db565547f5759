// Finds ways for a prospect who passes through the first sequence to get the same offer twice, on
// one route or on the two sides of a start.
import unicode
import ./journeys { Journeys, first_beginning }
import ./network { Network, Parting }
import ./routes { Spot }
import ./standings { Standings }
import ./stories { Example, Fork }

fn offer_at(spot: Spot) -> Text? {
  if spot.step is :email(email) { key_of(try email.offer) } else { none }
}

// "20% OFF" and "20%  off " are one offer. Hidden characters go first, since one can split a run of
// spaces.
fn key_of(offer: Str) -> Text {
  visible = unicode.split_where(offer, is_hidden).join("")
  unicode.name_key(unicode.words(visible).join(" "))
}

// The soft hyphen, and the zero-width characters that pasted text brings.
fn is_hidden(letter: Char) -> Bool {
  letter is '\u{AD}' | '\u{200B}'..='\u{200D}' | '\u{2060}' | '\u{FEFF}'
}

pub fn are_same(first: Spot, second: Spot) -> Bool {
  offer_at(first) is some(offer) and offer_at(second) == offer
}

// The emails that make each offer.
pub fn emails_by_offer(joined: Journeys) -> List<Set<Int>> {
  var emails = Map<Text, Set<Int>>()
  for at, spot in joined.spots {
    if offer_at(spot) is some(offer) { emails.get_or_insert(offer, Set()).add(at) }
  }

  emails.values()
}

pub type Repeat = along(List<Int>) | beside(Fork)

pub type Finder {
  standings: read Standings,
  partings_after: List<Parting>,
  partings_before: List<Parting>,  // those whose `one` can lead to the first sequence
}

pub fn Finder.new(standings: Standings) -> Finder {
  partings = standings.partings
  Finder {
    standings,
    partings_after: partings.filter(it => it.side == :started and standings.is_after[it.start]),
    partings_before: partings.filter(it => standings.is_before[it.one]),
  }
}

// How a prospect gets one of an offer's emails, and then another. It prefers a repeat that the
// first sequence causes, so that one which was already live further on doesn't hide it.
pub fn Finder.repeat(self, emails: Set<Int>) -> Repeat? {
  all = emails.keys()
  is_on_routes = all.size > 1 or @standings.tangles[all[0]] is not none
  if is_on_routes {
    own = all.filter(at => @standings.is_own[at])
    if (@repeat_from(own, emails) else @repeat_across(emails)) is some(route) {
      return :along(route)
    }
  }

  if @repeat_beside(emails) is some(fork) { return :beside(fork) }
  if not is_on_routes { return none }
  :along(try @repeat_from(all.filter(at => @standings.is_after[at]), emails))
}

// The shortest route from one of `firsts` to one of `emails`.
fn Finder.repeat_from(self, firsts: [Int], emails: Set<Int>) -> List<Int>? {
  var following = List<Int>()
  for first in firsts {
    for to in @standings.forward.successors(first) { following.push(Int(to)) }
  }

  if following.is_empty() { return none }

  // allow(slow-guard): checking the starts costs less than the search.
  second = Int(try @standings.forward.reachable(following).first_where(at => emails.has(Int(at))))
  is_first = Set.of(firsts)
  way_back = @standings.backward.shortest_path(second, at => is_first.has(at))
    else panic("it was reached from one of them")
  way_back.reversed()
}

// The offer is made before the first sequence begins, and again once it has.
fn Finder.repeat_across(self, emails: Set<Int>) -> List<Int>? {
  if not emails.any(at => @standings.is_before[at]) { return none }
  if not emails.any(at => @standings.is_after[at]) { return none }

  way_in = (try @standings.backward.shortest_path(first_beginning, at => emails.has(at))).reversed()
  if emails.has(first_beginning) { return way_in }
  way_on = try @standings.forward.shortest_path(first_beginning, at => emails.has(at))
  way_in + way_on[1..]
}

// Both sides of a start reach the offer, and at least one does in the first sequence or after it.
fn Finder.repeat_beside(self, emails: Set<Int>) -> Fork? {
  if @partings_after.is_empty() and @partings_before.is_empty() { return none }
  if not emails.any(at => @standings.is_after[at]) { return none }

  can_offer = @standings.backward.reached(emails.keys())
  inner = @partings_after.first_where(it => can_offer[it.one] and can_offer[it.other])
  if inner is not some(own) or not @standings.is_own[own.start] {
    if @partings_before.first_where(it => can_offer[it.other]) is some(parting) {
      way_in = @way(parting.one, at => at == first_beginning)
      way_on = @way(first_beginning, at => emails.has(at))
      return @fork(parting, way_in + way_on[1..], emails)
    }
  }

  parting = try inner
  @fork(parting, @way(parting.one, at => emails.has(at)), emails)
}

fn Finder.fork(self, parting: Parting, take route: List<Int>, emails: Set<Int>) -> Fork {
  other_route = @way(parting.other, at => emails.has(at))
  Fork { start: parting.start, side: parting.side, route, other_route }
}

fn Finder.way(self, from: Int, is_goal: fn(Int) -> Bool) -> List<Int> {
  if is_goal(from) { return [from] }
  @standings.forward.shortest_path(from, is_goal) else panic("the goal is known to be reachable")
}

// It goes from the earlier of the fork's two offers to the later.
pub fn example(net: Network, lead_in: [Int], fork: Fork) -> Example {
  hours =
    [fork.route[..], fork.other_route[..]].map(route => route.sum(at => Int(net.nodes[at].hours())))
  in_order = if hours[0] <= hours[1] { fork } else { fork.flipped() }
  story = in_order.story(net, lead_in)
  first = in_order.route[in_order.route.size - 1]
  beyond = story.events[lead_in.size..].find_where(event => event.at == first)
    else panic("the story has both routes")
  Example { story, from: lead_in.size + beyond }
}
