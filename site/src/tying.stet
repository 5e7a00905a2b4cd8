// Chooses a painting's pins and ties. It starts with any that join each pair, and while there's
// another answer, chooses again for one of the pairs that that answer moves.
import random { Rng }
import ./checks
import ./draft { Color, Draft, Plan }
import ./grid { Pose }
import ./homemade { Homemade }
import ./ties { Slide, Spin }

const most_attempts = 400

pub type Setback = unjoinable(pair: Int) | nothing_found
pub type Outcome = tied(Homemade) | stuck(Setback)

// The paint has to pass checks 1 to 4. The search gives up early once `has_time` returns false.
pub fn tie_up(painted: Draft, edit rng: Rng, has_time: fn() -> Bool) -> Outcome {
  claim if result is :tied(made) {
    made.draft.size == painted.size and made.draft.squares == painted.squares
  }

  var choices = List<List<Plan>>()
  for pair in 0..painted.pair_count() {
    choices.push(joining_plans(painted, pair))
    if choices[pair].is_empty() { return :stuck(:unjoinable(pair)) }
  }

  var trial = painted
  for pair, plans in choices {
    trial.set_plan(pair, pick(least_like(plans, trial.plans[..pair]), edit rng))
  }

  for attempt in 0..most_attempts {
    other = match homemade.judge(trial) {
      :ready(made) => return :tied(made)
      :faulty(:another_answer(answer)) => answer
      :faulty(_) => panic("the paint and every plan should pass their checks")
    }

    if not has_time() { break }
    pairs = List.filled_by(choices.size, pair => pair)
    moved = pick(pairs.filter(pair => other[pair] != trial.plans[pair].pose), edit rng)

    // Variety gives way if it doesn't lead to an answer.
    rest = pairs.filter(pair => pair != moved).map(pair => trial.plans[pair])
    is_choosy = attempt < most_attempts / 8
    plans = if is_choosy { least_like(choices[moved], rest) } else { choices[moved] }
    trial.set_plan(moved, pick(plans, edit rng))
  }

  :stuck(:nothing_found)
}

// Every pin, pointer and tie with which this pair passes check 5.
fn joining_plans(painted: Draft, pair: Color) -> List<Plan> {
  var trial = copy painted, plans = List<Plan>()
  for pin in painted.half(pair, :left) {
    for turn in 0..4 {
      for slide in Slide.all {
        for spin in Spin.all {
          plan = Plan { pose: Pose { pin, turn }, slide, spin }
          trial.set_plan(pair, plan)
          if checks.tie_fault(trial, pair) is none { plans.push(plan) }
        }
      }
    }
  }

  plans
}

// The plans whose tie is shared with the fewest of the others, and then whose pointer is.
fn least_like(plans: [Plan], others: [Plan]) -> List<Plan> {
  least = plans.map(plan => likeness(plan, others)).min()
  plans.filter(plan => likeness(plan, others) == least)
}

fn likeness(plan: Plan, others: [Plan]) -> (Int, Int) {
  (
    others.count(other => other.tie() == plan.tie()),
    others.count(other => other.pose?.turn == plan.pose?.turn),
  )
}

fn pick<T: Copy>(items: [T], edit rng: Rng) -> T {
  rng.choice(items) else panic("there should be something to choose")
}
