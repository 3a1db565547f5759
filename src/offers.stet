// Finds routes through the first sequence on which a prospect gets the same offer twice.
import graph { Graph }
import unicode
import ./journeys { Journeys }
import ./routes { Spot }

// "SAVE20" and "save20 " are one offer.
fn offer_at(spot: Spot) -> Text? {
  if spot.step is :email(email) { unicode.name_key(try email.offer) } else { none }
}

pub fn are_same(first: Spot, second: Spot) -> Bool {
  offer_at(first) is some(offer) and offer_at(second) == offer
}

// The emails that make each offer.
pub fn emails_by_offer(joined: Journeys) -> List<Set<Int>> {
  var emails = Map<Text, Set<Int>>()
  for at, spot in joined.spots {
    if offer_at(spot) is some(offer) { emails.get_or_insert(offer, Set()).add(at) }
  }

  emails.values()
}

pub type Finder {
  forward: Graph,
  backward: Graph,
  is_own: List<Bool>,  // whether each node is in the first sequence
  is_after: List<Bool>,
  is_before: List<Bool>,
  tangles: List<Int?>,
}

pub fn Finder.new(joined: Journeys) -> Finder {
  forward = joined.network.graph()
  Finder {
    backward: forward.reversed(),
    is_own: joined.spots.map(spot => spot.sequence.name == joined.sequences[0].name),
    is_after: forward.descendants(joined.only_beginning()),
    is_before: forward.ancestors(joined.only_beginning()),
    tangles: forward.cycles(),
    forward,
  }
}

// A route from one of an offer's emails to the next. It prefers a repeat that the first sequence
// causes, so that one which was already live further on doesn't hide it.
pub fn Finder.repeat(self, emails: Set<Int>) -> List<Int>? {
  all = emails.keys()
  if all.size == 1 and @tangles[all[0]] is none { return none }

  @repeat_from(all.filter(at => @is_own[at]), emails)
    else @repeat_across(emails)
    else @repeat_from(all.filter(at => @is_after[at]), emails)
}

// The shortest route from one of `firsts` to one of `emails`.
fn Finder.repeat_from(self, firsts: [Int], emails: Set<Int>) -> List<Int>? {
  var following = List<Int>()
  for first in firsts {
    for to in @forward.successors(first) { following.push(Int(to)) }
  }

  if following.is_empty() { return none }

  // allow(slow-guard): checking the starts costs less than the search.
  second = Int(try @forward.reachable(following).first_where(at => emails.has(Int(at))))
  is_first = Set.of(firsts)
  way_back = @backward.shortest_path(second, at => is_first.has(at))
    else panic("it was reached from one of them")
  way_back.reversed()
}

// The offer is made before the first sequence begins, and again once it has.
fn Finder.repeat_across(self, emails: Set<Int>) -> List<Int>? {
  if not emails.any(at => @is_before[at]) or not emails.any(at => @is_after[at]) { return none }

  way_in = (try @backward.shortest_path(0, at => emails.has(at))).reversed()
  if emails.has(0) { return way_in }
  way_on = try @forward.shortest_path(0, at => emails.has(at))
  way_in + way_on[1..]
}
