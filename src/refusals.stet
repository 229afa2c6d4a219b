// The needs that the controller is refusing, and what it remembers of failed searches. A search is
// slow, so one that has failed isn't repeated until there's an opening: a change that may have made
// room.
import ./need { Need }
import ./search { NoSet }

// Once this many newcomers' searches in a row have given up, the rest wait for an opening.
pub const max_give_ups = 10

// Why a need is refused.
pub type Reason =
  | none_exists
  | gave_up
  | not_searched  // Too many other newcomers' searches have given up.
  | held_up       // The customer's first set is waiting for a defunct server.

// A reason, and how many openings there had been when it was given.
pub data Refusal { why: Reason, openings: Int }

pub type Refusals {
  pub readonly latest: Map<Need, Refusal> = Map(),    // Those of the latest review, in order.
  pub readonly previous: Map<Need, Refusal> = Map(),  // Those of the review before it.
  pub readonly openings: Int = 0,

  // What newcomers' searches have shown since the latest opening. They all need the same thing, so
  // one that shows there's no set answers for the rest. One that gives up may just be unlucky.
  is_full: Bool = false,
  give_ups_in_a_row: Int = 0,
}

pub fn Refusals.new() -> Refusals { Refusals {} }

pub fn Refusals.has(self, need: Need) -> Bool { @latest.has(need) }

pub fn Refusals.is_empty(self) -> Bool { @latest.is_empty() }

pub fn Refusals.needs(self) -> List<Need> { @latest.keys() }

// A refusal lapses unless the new review adds it again.
pub fn Refusals.begin_review(edit self) { @previous = replace(edit @latest, Map()) }

// Returns whether it's news, which it is unless the previous review gave the same reason.
pub fn Refusals.add(edit self, need: Need, why: Reason) -> Bool {
  @latest[need] = Refusal { why, openings: @openings }
  @previous.get(need)?.why != why
}

pub fn Refusals.note_opening(edit self) {
  @openings += 1
  @is_full = false
  @give_ups_in_a_row = 0
}

// Adds the previous review's refusal of this need again, unless there has been an opening since.
// Returns whether it did.
pub fn Refusals.repeat(edit self, need: Need) -> Bool {
  claim if result {
    @previous.get(need) == Refusal { why: @latest[need].why, openings: @openings }
  }

  refusal = @previous.get(need) else return false
  if refusal.openings != @openings { return false }
  @latest[need] = refusal
  true
}

// Why a newcomer goes without a search, if the other newcomers' searches have answered for it.
pub fn Refusals.reason_not_to_search(self, need: Need) -> Reason? {
  claim if result is some(why) {
    (need is :place(_) and why is :none_exists and @is_full)
      or (need is :place(_) and why is :not_searched and @give_ups_in_a_row >= 10)
  }

  if need is not :place(_) { return none }
  if @is_full { return :none_exists }
  if @give_ups_in_a_row >= max_give_ups { :not_searched } else { none }
}

pub fn Refusals.note_set_found(edit self, need: Need) {
  if need is :place(_) { @give_ups_in_a_row = 0 }
}

// Returns the reason to refuse the need for.
pub fn Refusals.note_no_set(edit self, need: Need, failure: NoSet) -> Reason {
  match failure {
    :none_exists => {
      if need is :place(_) { @is_full = true }
      :none_exists
    }
    :gave_up => {
      if need is :place(_) { @give_ups_in_a_row += 1 }
      :gave_up
    }
  }
}

// Whether searches that have failed since the latest opening answer for this need.
pub spec fn Refusals.remembers(self, need: Need) -> Bool {
  @previous.get(need)?.openings == @openings
    or (need is :place(_) and (@is_full or @give_ups_in_a_row >= 10))
}
