// The proof that stopping to picture an age doesn't change the history. None of this is run.
part of growth

// A run that pauses ends just as one that doesn't, down to its plans and its next random number.
// That holds from any start, and so for any number of pauses.
pub fn pausing_changes_nothing(
  start: Growth,
  rock: Rock,
  pause: Year,
  end: Year,
) -> ProofOnly<Bool> {
  require start.today <= pause * days_per_year, pause <= end
  claim result

  var paused = copy start, straight = copy start
  before = paused.run_until(rock, pause)
  spec middle = paused
  after = paused.run_until(rock, end)
  steps = straight.run_until(rock, end)
  proof replays_join(start, middle, rock, pause * 365, end * 365, before, after)
  proof replay_stops_once(start, rock, end * 365, steps, before + after)
  proof replay_stops_once(start, rock, end * 365, before + after, steps)
  proof_only(identical(paused, straight))
}

// Returns the state after this many steps, or none if fewer are due by the last day.
spec fn replayed(start: Growth, rock: Rock, last_day: Day, steps: Int) -> Growth? {
  if steps <= 0 { return start }
  before = try replayed(start, rock, last_day, steps - 1)
  if not before.has_step_by(last_day) { return none }

  // A pause changes only the date. Setting it first spares these proofs from looking inside a step.
  stepped(Growth { ..before, today: try before.next_day() }, rock)
}

// To a proof, this is none if the step panics.
fn stepped(growth: Growth, rock: Rock) -> Growth? {
  if growth.next_day() != growth.today { return none }
  var next = copy growth
  next.step(rock)
  next
}

proof fn replays_join(
  start: Growth,
  middle: Growth,
  rock: Rock,
  pause: Day,
  end: Day,
  before: Int,
  after: Int,
) {
  require pause <= end, before >= 0, after >= 0
  require replayed(start, rock, pause, before) is some(reached)
    and identical(middle, Growth { ..reached, today: pause })
  claim if replayed(middle, rock, end, after) is some(paused) {
    replayed(start, rock, end, before + after) is some(straight)
      and identical(paused, Growth { ..straight, today: paused.today })
  }

  if after == 0 {
    replay_may_end_later(start, rock, pause, end, before)
  } else {
    replays_join(start, middle, rock, pause, end, before, after - 1)
  }
}

proof fn replay_may_end_later(start: Growth, rock: Rock, pause: Day, end: Day, steps: Int) {
  require pause <= end, replayed(start, rock, pause, steps) is not none
  claim identical(replayed(start, rock, end, steps), replayed(start, rock, pause, steps))

  if steps > 0 { replay_may_end_later(start, rock, pause, end, steps - 1) }
}

proof fn replay_stops_once(start: Growth, rock: Rock, last_day: Day, fewer: Int, more: Int) {
  claim if 0 <= fewer < more and replayed(start, rock, last_day, more) is not none {
    replayed(start, rock, last_day, fewer) is some(earlier) and earlier.has_step_by(last_day)
  }

  if more > 0 { replay_stops_once(start, rock, last_day, fewer, more - 1) }
}
