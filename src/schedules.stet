// Runs the searches for all the transfers on one budget.
import parallel
import ./budgets { Budget, Exhausted, Meter }
import ./endings { Endings }
import ./layouts { Layout }
import ./repairs { Attempt, Fit, Misfit }
import ./transfers { Transfer }

// The budget ran out while this transfer was being tried.
pub data CutShort { transfer: Transfer }

// There's no attempt if its share of the budget wasn't enough.
data Trial { attempt: Attempt?, used: Budget }

// Whether this is what came of trying a transfer, with a share that was enough.
spec fn is_finished(
  layout: Layout,
  damaged: [u8],
  transfer: Transfer,
  allowed: [Endings],
  attempt: Attempt,
) -> Bool {
  any share: Budget {
    try_within(layout, damaged, transfer, allowed, share).attempt == attempt
  }
}

// Returns an attempt for each candidate, in order.
//
// They run side by side, with equal shares of the memory, and those that need more start again
// among fewer. A first brief round gets most wrong transfers out of the way, so that's seldom.
pub fn attempt_all(
  layout: Layout,
  damaged: [u8],
  candidates: [Transfer],
  allowed: [Endings],
  edit budget: Budget,
) -> List<Attempt> {
  claim if succeeds { result.size == candidates.size }
  claim if succeeds {
    every index, attempt in result {
      is_finished(layout, damaged, candidates[index], allowed, attempt)
    }
  }

  claim if succeeds {
    every index, attempt in result {
      if attempt is :fits(fit) { fit.transfer == candidates[index] }
    }
  }

  var attempts = List.filled(candidates.size, Attempt.gave_up)
  var waiting = List.filled_by(candidates.size, index => index)
  var width = waiting.size, is_brief = waiting.size > 1
  while not waiting.is_empty() {
    invariant every index in 0..candidates.size {
      waiting.has(index)
        or is_finished(layout, damaged, candidates[index], allowed, attempts[index])
    }

    round = copy waiting.first_items(width)
    share = if is_brief { budget.brief_share(round.size) } else { budget.share(round.size) }
    trials =
      parallel.map(round, index => try_within(layout, damaged, candidates[index], allowed, share))
    budget.charge(trials.map(trial => trial.used))
    if not is_brief and trials.all(trial => trial.attempt is none) {
      if round.size == 1 { fail CutShort { transfer: candidates[round[0]] } }
      width = round.size.ceil_div(2)
    }

    is_brief = false
    for at, trial in take trials {
      attempt = take trial.attempt else continue
      if attempt is :fits(fit) { budget.keep(fit.memory()) }
      attempts[round[at]] = attempt
      waiting.retain(index => index != round[at])
    }
  }

  attempts
}

fn try_within(
  layout: Layout,
  damaged: [u8],
  transfer: Transfer,
  allowed: [Endings],
  take share: Budget,
) -> Trial {
  claim if result.attempt is some(attempt) {
    repairs.attempt(layout, damaged, transfer, allowed) returned attempt
  }

  claim if result.attempt is some(:fits(fit)) { fit.transfer == transfer }

  attempt = with Meter = edit share {
    some(repairs.attempt(layout, damaged, transfer, allowed)) catch Exhausted {} { none }
  }

  Trial { attempt, used: share }
}

pub fn find_fit(
  layout: Layout,
  damaged: [u8],
  transfer: Transfer,
  allowed: [Endings],
  edit budget: Budget,
) -> Fit {
  fit = with Meter = edit budget {
    repairs.find_fit(layout, damaged, transfer, allowed) catch Exhausted {} {
      fail CutShort { transfer }
    }
  }

  budget.keep(fit.memory())
  fit
}

pub fn locate_misfit(
  layout: Layout,
  damaged: [u8],
  transfer: Transfer,
  edit budget: Budget,
) -> Misfit {
  with Meter = edit budget {
    repairs.locate_misfit(layout, damaged, transfer) catch Exhausted {} {
      fail CutShort { transfer }
    }
  }
}
