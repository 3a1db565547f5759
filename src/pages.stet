// Decides which warnings are on one page of a review, and where the next page begins.
//
// A *suspect* is a place that may have a problem. The audit reports all of them for every page, in
// the same order, and a page begins at a position among them. An example is only looked for if its
// suspect may be on this page, so a late page needn't repeat the searches of the earlier ones.
import ./journeys { Journeys }
import ./routes
import ./stories { Example }
import ./warnings { Problem, Warning }

// A route can pass every step 168 times in a week, and each offer can have a route through every
// step, so this keeps a reply to a size that can be sent.
pub const max_steps_shown = 50_000

// A page begins at the suspect `from`, and has as many warnings as fit in `steps`, or at least one.
pub data Page { from: Int = 0, steps: Int = max_steps_shown }

// A problem blocks the launch, and its example has more than `max_steps_shown` steps by itself.
pub data TooTangled { problem: Problem = :over_cap }

pub spec fn blocks(found: [Warning]) -> Bool {
  any warning in found { warning.blocks_launch }
}

pub type Pager {
  pub readonly joined: read Journeys,
  pub readonly cap: Int,
  pub readonly page: Page,
  pub readonly shown: List<Warning> = [],
  pub readonly suspects: Int = 0,  // how many have been reported
  pub readonly next: Int? = none,  // the suspect that begins the next page

  // Whether a blocker has been reported, whichever page it's on.
  pub readonly is_blocked: Bool = false,

  wants_only_one: Bool = false,
  has_flood: Bool = false,
  steps_shown: Int = 0,
}
  claim every warning in @shown { warning.is_true_of(@joined.sequences, @cap) }
  claim if @is_blocked { not routes.are_safe(@joined.sequences, @cap) }
  claim if blocks(@shown) { @is_blocked }
  claim if @is_blocked and @page.from == 0 { blocks(@shown) }
  claim @suspects >= 0 and if @suspects == 0 { @shown.is_empty() }
  claim if @shown.is_empty() { @next is none and not @has_flood }
  claim every method { @continues(old self) }

// It's still the same page of the same review, and has lost nothing.
pub spec fn Pager.continues(self, earlier: Pager) -> Bool {
  identical(@joined, earlier.joined)
    and @cap == earlier.cap
    and @page == earlier.page
    and earlier.shown.is_prefix_of(@shown)
    and if earlier.is_blocked { @is_blocked }
}

// Blockers have to be reported before anything else, so that the first page shows one.
pub spec fn Pager.can_take_blocker(self) -> Bool { @is_blocked or @suspects == 0 }

pub fn Pager.new(joined: Journeys, cap: Int, page: Page) -> Pager { Pager { joined, cap, page } }

// A first page that ends as soon as it has a warning.
pub fn Pager.for_one_warning(joined: Journeys, cap: Int) -> Pager {
  Pager { joined, cap, page: Page {}, wants_only_one: true }
}

// ## When a page ends

pub fn Pager.has_ended(self) -> Bool {
  @next is not none or (@wants_only_one and not @shown.is_empty())
}

fn Pager.wants_next_suspect(self) -> Bool { @suspects >= @page.from and not @has_ended() }

fn Pager.has_room_for(self, example: Example) -> Bool {
  @shown.is_empty() or @steps_shown + example.story.events.size <= @page.steps
}

// Shows the next suspect's example, or ends the page before it, or fails the page. `found` is none
// if the example is too long for any page.
fn Pager.place(edit self, problem: Problem, found: Example?) {
  proved require if problem.blocks_launch {
    not routes.are_safe(@joined.sequences, @cap) and @can_take_blocker()
  }

  claim if fails { found is none }
  claim if succeeds and problem.blocks_launch { @is_blocked }
  claim if succeeds and (old @shown).is_empty() {
    found is some(example)
      and @shown.first() is some(warning)
      and warning.problem == problem
      and warning.emails == example.emails(@joined.network)
  }

  match found {
    some(example) if @has_room_for(example) => {
      @shown.push(warnings.tell(@joined, problem, example, @cap))
      @steps_shown += example.story.events.size
      if problem == :over_cap { @has_flood = true }
    }
    some(_) => @next = @suspects

    // A flood is shown whatever else is wrong, so it's the page after it that fails.
    none if @has_flood => @next = @suspects
    none => fail TooTangled { problem }
  }

  @suspects += 1
  if problem.blocks_launch { @is_blocked = true }
}

// ## Reporting

// Reports a problem that blocks a launch. `find_example` gives none if that's too long to show.
pub fn Pager.report_blocker(edit self, problem: Problem, find_example: fn() -> Example?) {
  proved require @can_take_blocker(),
    problem.blocks_launch,
    not routes.are_safe(@joined.sequences, @cap)

  if @wants_next_suspect() {
    @place(problem, find_example())
  } else {
    @suspects += 1
    @is_blocked = true
  }
}

// Reports a suspect whose problem would only warn. `find_example` gives none if it has no problem.
pub fn Pager.report_suspect(edit self, problem: Problem, find_example: fn() -> Example?) {
  proved require not problem.blocks_launch
  claim succeeds

  if @wants_next_suspect() and find_example() is some(example) {
    @place(problem, example)
  } else {
    @suspects += 1
  }
}
