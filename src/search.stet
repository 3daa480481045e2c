// Looks for the recipe that loads the most freight.
//
// It tries a few rules of thumb, and then keeps making small random changes to the best recipe,
// keeping those that do no worse. It counts work and not time, so a job always gets the same plan.
import random { Rng }
import ./costs
import ./job { Job, all_differ }
import ./lifts { Lifts }
import ./packing { Cargo, Packing }
import ./plan { Plan }
import ./recipe { RuleOfThumb, Step }
import ./shortlist { Shortlist }

// Each attempt counts for at least this much work, so that a tiny job is answered quickly.
const least_work = 100_000

// However low the limit, a job may use this much, so that a small one is still repacked.
const least_total_work = 500_000_000

// `missed` has the positions of the steps whose pieces didn't go in.
type Attempt { steps: List<Step>, packing: Packing, missed: List<Size> }

type Search { lifts: Lifts, best: Attempt, work_left: Int }

// Stops when everything is loaded, or after about `work_limit` of work. Topping up and repacking
// share a quarter as much again, but the first packings and the top-up always run to their end. It
// can't read the clock or real random numbers, so the same job and limit always give the same plan.
pub fn best_plan(take job: Job, work_limit: Int) -> Plan uses nothing {
  proved require all_differ(job.items)
  claim result.job == job

  cargo = Cargo.new(job)
  everything = cargo.job.items.map(item => Size(item.count))
  shortlists = shortlist.all(cargo)
  var spent = 0
  var best = without_lifts(cargo, everything, shortlists, work_limit / 2, edit spent)

  // Lifts are awkward, so they're only worth it if more gets loaded.
  if not best.missed.is_empty() {
    denser =
      improve(cargo, everything, shortlists, Lifts.allowed, best.steps, work_limit / 2, edit spent)
    if denser.score() > best.score() { best = denser }
  }

  var finishing = 0
  var plan = best.packing.finish(cargo, edit finishing)
  spent += finishing

  // That may only have hit on a better choice of pieces, which would fit without lifts too.
  // Topping up can bring lifts back, but only by loading more.
  total_limit = max(work_limit + work_limit / 4, least_total_work)
  while plan.has_lifts() {
    spare = total_limit - spent - finishing  // A new packing has to be finished too.
    if spare <= 0 { break }

    tidier = without_lifts(cargo, plan.loaded_counts(), [], min(spare, work_limit / 4), edit spent)
    if not tidier.missed.is_empty() { break }
    plan = tidier.packing.finish(cargo, edit spent)
  }

  plan
}

fn without_lifts(
  cargo: Cargo,
  wanted: [Size],
  shortlists: [Shortlist],
  work_limit: Int,
  edit spent: Int,
) -> Attempt {
  claim identical(result.packing.job, cargo.job)

  improve(
    cargo,
    wanted,
    shortlists,
    Lifts.avoided,
    recipe.by_rule(cargo, wanted, :sturdiest),
    work_limit,
    edit spent,
  )
}

// If there are any shortlists, then everything has to be wanted.
fn improve(
  cargo: Cargo,
  wanted: [Size],
  shortlists: [Shortlist],
  lifts: Lifts,
  take steps: List<Step>,
  work_limit: Int,
  edit spent: Int,
) -> Attempt {
  claim identical(result.packing.job, cargo.job)

  first = attempt(cargo, lifts, steps)
  var search = Search { lifts, work_left: work_limit - first.work(cargo), best: first }
  for rule in RuleOfThumb.all {
    for favored in shortlists {
      // However low the limit, a shortlist that promises a quarter as much again gets one try.
      is_first_try = lifts == :avoided and rule == :sturdiest
      is_promising = favored.volume * 4 > search.best.packing.volume * 5
      if (is_first_try and is_promising) or not search.is_over() {
        search.consider(cargo, recipe.favoring(cargo, favored.counts, rule))
      }
    }

    if not search.is_over() { search.consider(cargo, recipe.by_rule(cargo, wanted, rule)) }
  }

  var rng = random.new(1)
  while not search.is_over() {
    search.consider(cargo, search.best.variation(cargo, edit rng))
  }

  spent += work_limit - search.work_left
  take search.best
}

// Another attempt would take about as long as the best one did.
fn Search.is_over(self) -> Bool { @best.missed.is_empty() or @work_left <= @best.packing.work }

fn Search.consider(edit self, cargo: Cargo, take steps: List<Step>) {
  claim if identical(old @best.packing.job, cargo.job) { identical(@best.packing.job, cargo.job) }

  candidate = attempt(cargo, @lifts, steps)
  @work_left -= candidate.work(cargo)
  if candidate.score() >= @best.score() { @best = candidate }
}

fn Attempt.work(self, cargo: Cargo) -> Int {
  max(@packing.work + costs.step * @steps.size + costs.glance * cargo.job.items.size, least_work)
}

// Volume comes first, since a few cartons are easier to send another way than a sofa is.
fn Attempt.score(self) -> (Int, Int) { (@packing.volume, -@missed.size) }

fn Attempt.variation(self, cargo: Cargo, edit rng: Rng) -> List<Step> {
  var steps = @steps
  at = if rng.chance(0.3) { @missed[rng.below(@missed.size)] } else { rng.below(steps.size) }
  recipe.change(edit steps, at, cargo, edit rng)

  // Some improvements take several changes, none of which helps by itself.
  while rng.chance(0.4) {
    recipe.change(edit steps, rng.below(steps.size), cargo, edit rng)
  }

  steps
}

fn attempt(cargo: Cargo, lifts: Lifts, take steps: List<Step>) -> Attempt {
  claim identical(result.packing.job, cargo.job)

  var packing = Packing.new(cargo, lifts), missed = List<Size>()
  for at, step in steps {
    has_just_missed = missed.last() == at - 1 and steps[at - 1].item == step.item
    if has_just_missed or not follow(edit packing, cargo, step) { missed.push(at) }
  }

  Attempt { steps, packing, missed }
}

// Returns whether the piece went in.
fn follow(edit packing: Packing, cargo: Cargo, step: Step) -> Bool {
  proved require identical(packing.job, cargo.job)

  choices = cargo.poses[step.item]
  if step.pose is some(pose) and packing.add(cargo, step.item, choices[pose..=pose], step.aim) {
    return true
  }

  packing.add(cargo, step.item, choices, step.aim)
}
