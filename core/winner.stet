// Picks the settings that did best in the rounds.

import ./grounds { needs }
import ./plan { Plan }
import ./rounds { Gain, Round }
import ./search { readings_needed }
import ./settings { Settings }

// All of a choice's gains add up to somewhere from `least` to `most`.
data Total { choice: Int, answers: Int, least: F64, most: F64 }

// Of the choices that suit a history of `size` readings and answered often enough, returns the
// first that no other beat by more than rounding.
pub fn of(plan: Plan, size: Size, rounds: [Round]) -> Settings {
  claim suits(result, plan, size)
  claim any winner in 0..plan.choices.size {
    identical(plan.choices[winner], result) and wins(winner, plan, size, rounds)
  }

  suited = suited_totals(plan, size, rounds)
  running = often_answered(suited)
  proof both_rules_leave_those_in_the_running(suited, running, plan, size, rounds)
  plan.choices[first_unbeaten(running).choice]
}

// The totals of the choices that the history is long enough for, or else of those that need least.
fn suited_totals(plan: Plan, size: Size, rounds: [Round]) -> List<Total> {
  claim are_the_suited(result, plan, size, rounds)

  needed =
    plan.choices.map(settings => readings_needed(settings.lead_up, plan.horizon, settings.cycle))
  least = needed.min() else panic("a plan has no choices")
  prove every choice, settings in plan.choices {
    suits(settings, plan, size) == (needed[choice] <= max(size, least))
  }

  List
    .filled_by(plan.choices.size, choice => total_of(choice, rounds))
    .filter(total => needed[total.choice] <= max(size, least))
}

// Those that answered at least half as often as any other. Otherwise, on a hard series, a choice
// could win just by declining.
fn often_answered(totals: [Total]) -> List<Total> {
  claim are_the_often_answered(result, totals)

  most_answers = totals.map(total => total.answers).max() else panic("no choice suits")
  totals.filter(total => 2 * total.answers >= most_answers)
}

fn first_unbeaten(totals: [Total]) -> Total {
  claim any total in totals { identical(total, result) }
  claim every other in totals { not other.least > result.most }
  claim every total in totals {
    if total.choice < result.choice {
      any other in totals { other.least > total.most }
    }
  }

  leader = totals.min_by(total => -total.least) else panic("no choice is in the running")
  totals.filter(total => not leader.least > total.most).min_by(total => total.choice)
    else panic("the leader beat itself")
}

fn total_of(choice: Int, rounds: [Round]) -> Total {
  claim result.choice == choice and result.sums_up(rounds)

  gains = rounds.filter_map(round => round.gains[choice])
  prove identical(gains, gains_by(choice, rounds))
  saved = gains.map(gain => gain.saved).sum()
  margin = gains.map(gain => gain.margin).sum()
  prove identical(saved, gains_by(choice, rounds).map(gain => gain.saved).sum())
  prove identical(margin, gains_by(choice, rounds).map(gain => gain.margin).sum())
  Total { choice, answers: gains.size, least: saved - margin, most: saved + margin }
}

// Of the choices that are in the running, it's the first that wasn't beaten.
pub spec fn wins(winner: Int, plan: Plan, size: Int, rounds: [Round]) -> Bool {
  is_in_the_running(winner, plan, size, rounds)
    and not is_beaten(winner, plan, size, rounds)
    and every earlier in 0..winner {
      if is_in_the_running(earlier, plan, size, rounds) { is_beaten(earlier, plan, size, rounds) }
    }
}

// Another in the running saved more, even allowing for both of their margins.
spec fn is_beaten(choice: Int, plan: Plan, size: Int, rounds: [Round]) -> Bool {
  any other in 0..plan.choices.size {
    is_in_the_running(other, plan, size, rounds)
      and bounds(gains_by(other, rounds)).0 > bounds(gains_by(choice, rounds)).1
  }
}

spec fn bounds(gains: [Gain]) -> (F64, F64) {
  opaque

  (saved, margin) = (gains.map(gain => gain.saved).sum(), gains.map(gain => gain.margin).sum())
  (saved - margin, saved + margin)
}

// It suits the history, and answered at least half as often as any other that does.
spec fn is_in_the_running(choice: Int, plan: Plan, size: Int, rounds: [Round]) -> Bool {
  0 <= choice < plan.choices.size
    and suits(plan.choices[choice], plan, size)
    and every other, settings in plan.choices {
      if suits(settings, plan, size) {
        2 * gains_by(choice, rounds).size >= gains_by(other, rounds).size
      }
    }
}

// The history is long enough for these settings, or else no other choice needs less.
pub spec fn suits(settings: Settings, plan: Plan, size: Int) -> Bool {
  needed = needs(settings.lead_up, plan.horizon, settings.cycle)
  needed <= size
    or every other in plan.choices { needed <= needs(other.lead_up, plan.horizon, other.cycle) }
}

spec fn gains_by(choice: Int, rounds: [Round]) -> [Gain] {
  opaque

  rounds.filter_map(round => if 0 <= choice < round.gains.size {
    round.gains[choice]
  } else {
    none
  })
}

spec fn Total.sums_up(self, rounds: [Round]) -> Bool {
  gains = gains_by(@choice, rounds)
  @answers == gains.size
    and identical(@least, bounds(gains).0)
    and identical(@most, bounds(gains).1)
}

spec fn are_the_suited(totals: [Total], plan: Plan, size: Int, rounds: [Round]) -> Bool {
  (every total in totals {
    0 <= total.choice < plan.choices.size
      and suits(plan.choices[total.choice], plan, size)
      and total.sums_up(rounds)
  })
    and every choice, settings in plan.choices {
      if suits(settings, plan, size) {
        any total in totals { total.choice == choice }
      }
    }
}

spec fn are_the_often_answered(kept: [Total], totals: [Total]) -> Bool {
  (every one in kept {
    answers_enough(one, totals) and any total in totals { identical(total, one) }
  })
    and every total in totals {
      if answers_enough(total, totals) {
        any one in kept { identical(one, total) }
      }
    }
}

spec fn answers_enough(total: Total, totals: [Total]) -> Bool {
  every other in totals { 2 * total.answers >= other.answers }
}

proof fn both_rules_leave_those_in_the_running(
  suited: [Total],
  running: [Total],
  plan: Plan,
  size: Int,
  rounds: [Round],
) {
  require are_the_suited(suited, plan, size, rounds), are_the_often_answered(running, suited)

  claim every total in running {
    is_in_the_running(total.choice, plan, size, rounds) and total.sums_up(rounds)
  }

  claim every choice in 0..plan.choices.size {
    if is_in_the_running(choice, plan, size, rounds) {
      any total in running { total.choice == choice }
    }
  }

  claim every total in running {
    is_beaten(total.choice, plan, size, rounds) == any other in running { other.least > total.most }
  }
}
