// When a stream's newest position can be dropped, which is rule 12 of NOTES.md.
//
// A Decoder's `droppable` counts the newest positions that no emitted choice depends on, and this
// file decides every change to it:
// - A push that emits nothing adds one, and a drop takes one away.
// - A push that emits a choice, agreed or forced, leaves none.
// - A settle or a pick leaves only those that it would have answered the same without.

part of viterbi

// Why a drop was refused. `relied_on` means that an emitted choice depends on the newest position.
pub type DropRefusal = no_position | relied_on

DropRefusal is Shown {
  fn text(self) -> Text {
    match self {
      :no_position => "the sequence has no position to drop"
      :relied_on => "a choice that was emitted depends on the newest position"
    }
  }
}

// Removes the newest position, and goes on as if it had never been pushed. A choice is never taken
// back, so this is refused if that position's push emitted any. A refusal changes nothing.
pub fn Decoder.drop_newest(edit self) fails DropRefusal {
  claim (fails :no_position) == (old @accepted == 0)
  claim succeeds == (old @droppable > 0)
  claim if succeeds { @is_dropped_from(old self) }
  claim if fails { identical(self, old self) }
  claim never panics
  claim terminates

  if @accepted == 0 { fail :no_position }
  if @droppable == 0 { fail :relied_on }

  proof window.can_drop_fewer(@window, @droppable)
  @window.remove_newest()
  proof window.same_agreement_at(@window, old @window, @window.size() + 1 - @droppable)
  @accepted -= 1
  @droppable -= 1
}

fn droppable_after_push(droppable: Size, has_emitted: Bool) -> Int {
  if has_emitted { 0 } else { droppable + 1 }
}

// Decides the oldest pending position as the guess does, because the newest went over a limit.
// Returns the choices that are then agreed.
fn Decoder.force_oldest<Candidate: Owned + Copy>(
  edit self,
  candidate_cost: fn(Candidate) -> Int,
  transition_cost: fn(Candidate, Candidate) -> Int?,
) -> List<Candidate> {
  proved require @pending() > 0 and @window.can_redo(candidate_cost, transition_cost)

  @droppable = 0
  @window.keep_guess(0, candidate_cost, transition_cost)
}

// Decides the pending position `at` as the guess does, and returns the choices that are then
// agreed.
fn Decoder.settle_through<Candidate: Owned + Copy>(
  edit self,
  at: Size,
  candidate_cost: fn(Candidate) -> Int,
  transition_cost: fn(Candidate, Candidate) -> Int?,
) -> List<Candidate> {
  proved require at < @pending() and @window.can_redo(candidate_cost, transition_cost)

  // A position matters to a settle if the guess picks another place without it, or if fewer choices
  // are then agreed. The first has to be counted before the other paths are ruled out, since the
  // earlier guesses may have taken them. The second can only be counted afterward.
  for_guess = droppable_for_guess(@window, at)
  choices = @window.keep_guess(at, candidate_cost, transition_cost)
  for_agreement = droppable_for_agreement(@window)
  @droppable = min(min(@droppable, for_guess), for_agreement)
  choices
}

// Keeps only `place` at the pending position `at`, and returns the choices that are then agreed.
// Returns none, and changes nothing, if that would leave no path.
fn Decoder.pick_at<Candidate: Owned + Copy>(
  edit self,
  at: Size,
  place: Size,
  candidate_cost: fn(Candidate) -> Int,
  transition_cost: fn(Candidate, Candidate) -> Int?,
) -> List<Candidate>? {
  proved require at < @pending() and place < @window.width(at)
  proved require @window.can_redo(candidate_cost, transition_cost)

  // The caller chose the place, so only the agreement can depend on a later position.
  choices = try @window.keep_only(at, place, candidate_cost, transition_cost)
  @droppable = min(@droppable, droppable_for_agreement(@window))
  choices
}

// Counts the newest positions that could be dropped, with the surviving paths still agreeing on
// every choice that has left the window.
fn droppable_for_agreement<Candidate: Owned>(window: Window<Candidate>) -> Size {
  claim window.can_drop_just(result)

  emitted = window.decided.agreed else return window.size()
  var places = trellis.own_places(window.decided.cells)
  for level, next in window.pending {
    invariant window.has_places(places, 0, level)
      and every earlier in 0..level { not window.agrees_at(earlier) }

    if places.all(place => place is none or place == emitted) {
      proof agreement_lasts(window, level, window.size())
      return window.size() - level
    }

    proof layer_is_linked(window, level + 1)
    places = trellis.follow(places, next.cells)
  }

  0
}

// Counts the newest positions that could be dropped, one by one, without ever changing the place
// that the cheapest surviving path picks at the pending position `at`.
fn droppable_for_guess<Candidate: Owned>(window: Window<Candidate>, at: Size) -> Size {
  proved require at < window.size() and window.has_room(longest_stream)

  claim result == window.steady_for(at + 1, window.size())

  proof layer_is_linked(window, at + 1)
  var places = trellis.own_places(window.pending[at].cells)
  var guessed = places[trellis.cheapest_place(window.pending[at].cells)], droppable: Size = 0
  for later in at + 1..window.pending.size {
    invariant window.has_places(places, at + 1, later) and droppable < later - at
    invariant guessed is some(last) and last == window.guessed_place(at + 1, later)
    invariant droppable == window.steady_for(at + 1, later)

    proof layer_is_linked(window, later + 1)
    cells = window.pending[later].cells
    places = trellis.follow(places, cells)
    place = places[trellis.cheapest_place(cells)]
    droppable = if place == guessed { droppable + 1 } else { 0 }
    guessed = place
  }

  droppable
}
