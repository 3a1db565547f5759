// Facts about lives that don't depend on how they're searched.
part of lives

// More sequences only add lives.
pub proof fn stays_in(life: Life, fewer: [Sequence], all: [Sequence]) {
  require life.is_in(fewer), every sequence in fewer { all.has(sequence) }
  claim life.is_in(all)

  if life is :at(_, onward, started) {
    stays_in(onward, fewer, all)
    stays_in(started, fewer, all)
  }
}

// Taking sequences away can't break a rule.
pub proof fn fewer_are_safe(fewer: [Sequence], all: [Sequence], cap: Int) {
  require every sequence in fewer { all.has(sequence) }
  claim if are_safe(all, cap) { are_safe(fewer, cap) }

  prove every life: Life {
    if life.is_in(fewer) { life.is_in(all) }
  } by {
    stays_in(life, fewer, all)
  }
}

// Nothing happens once a life is over.
pub proof fn is_over_by(life: Life, hour: Int) {
  claim if hour > life.hours() { not life.unsubscribes_at(hour) }
  claim if hour >= life.hours() { not life.emails_after(hour) }
  claim if hour >= life.hours() + 7 * 24 { life.emails_in_week(hour) == 0 }

  if life is :at(spot, onward, started) {
    is_over_by(onward, hour - spot.hours())
    is_over_by(started, hour - spot.hours())
  }
}

// It makes no difference how long before a life begins the prospect unsubscribed.
pub proof fn past_is_past(life: Life, hour: Int, other: Int) {
  require hour < 0, other < 0
  claim life.heeds(hour) == life.heeds(other)
  claim life.emails_after(hour) == life.emails_after(other)

  if life is :at(spot, onward, started) {
    past_is_past(onward, hour - spot.hours(), other - spot.hours())
    past_is_past(started, hour - spot.hours(), other - spot.hours())
  }
}

// Whether no life has more than `most` emails in a week that ends before this hour.
pub spec fn bounds_weeks(sequences: [Sequence], hours: Int, most: Int) -> Bool {
  most >= 0 and every life: Life {
    every left in 0..hours {
      if life.is_in(sequences) { life.emails_in_week(left) <= most }
    }
  }
}

// By a later week, one side of a start is over, so the week is that of a life from the other.
proof fn bounds_later_week(sequences: [Sequence], overlap: Int, most: Int, life: Life, left: Int) {
  require overlaps_end_within(sequences, overlap), bounds_weeks(sequences, overlap + 7 * 24, most)
  require life.is_in(sequences), overlap >= 0
  claim life.emails_in_week(left) <= most

  if left >= overlap + 7 * 24 and life is :at(spot, onward, started) {
    rest = left - spot.hours()
    bounds_later_week(sequences, overlap, most, onward, rest)
    bounds_later_week(sequences, overlap, most, started, rest)
    is_over_by(onward, rest)
    is_over_by(started, rest)
  }
}

pub proof fn bounds_every_week(sequences: [Sequence], overlap: Int, most: Int) {
  require overlaps_end_within(sequences, overlap), bounds_weeks(sequences, overlap + 7 * 24, most)
  require overlap >= 0
  claim stay_within(sequences, most)
  claim not stay_within(sequences, -1)

  prove Life.over.is_in(sequences) and Life.over.emails_in_week(Time { hour: 0 }.hour) == 0
  prove every life: Life {
    every time: Time {
      if life.is_in(sequences) { life.emails_in_week(time.hour) <= most }
    }
  } by {
    bounds_later_week(sequences, overlap, most, life, time.hour)
  }
}

// The life of a prospect who takes this route, and leaves the other side of each start alone.
pub spec fn life_along(route: [Spot]) -> Life {
  claim if route.size == 0 {
    result is :over
  } else {
    result is :at(spot, _, _) and spot == route[0]
  }

  decreases route.size

  if route.size == 0 { return :over }
  rest = life_along(route[1..])
  if route.size > 1 and route[0].goes_on_to(route[1]) {
    :at(route[0], rest, :over)
  } else {
    :at(route[0], :over, rest)
  }
}

pub proof fn route_is_as_long(sequences: [Sequence], route: [Spot]) {
  require routes.is_route(sequences, route)
  claim life_along(route).is_in(sequences) and life_along(route).hours() == routes.hours_on(route)
  decreases route.size

  if route.size > 0 { route_is_as_long(sequences, route[1..]) }
}

proof fn route_is_life(sequences: [Sequence], route: [Spot], left: Int) {
  require routes.is_route(sequences, route), routes.hours_on(route) <= left < 7 * 24
  claim left >= 0 and life_along(route).is_in(sequences)
  claim life_along(route).emails_in_week(left) == routes.emails_on(route)
  decreases route.size

  if route.size > 0 {
    route_is_life(sequences, route[1..], left - route[0].hours())
  }
}

// A route is a life too, so none has more emails in a week.
pub proof fn routes_stay_within(sequences: [Sequence], limit: Int) {
  require stay_within(sequences, limit)
  claim every route: [Spot] {
    if routes.is_route(sequences, route) { not routes.floods(route, limit) }
  }

  prove every route: [Spot] {
    if routes.is_route(sequences, route) and routes.hours_on(route) < 7 * 24 {
      routes.emails_on(route) <= limit
    }
  } by {
    route_is_life(sequences, route, 7 * 24 - 1)
  }
}
