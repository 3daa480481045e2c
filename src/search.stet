// Looks for the recipe that loads the most freight.
//
// It tries a few rules of thumb, and then keeps making small random changes to the best recipe,
// keeping those that do no worse. It counts work and not time, so a job always gets the same plan.
//
// A plan is made in stages: a search without lifts, one with lifts if that left anything out, a
// top-up, and then repacking to get rid of any lifts. `Allowance` shares the work among them.
import random { Rng }
import ./costs
import ./job { Job, all_differ }
import ./lifts { Lifts }
import ./packing { Cargo, Packing }
import ./plan { Plan }
import ./recipe { RuleOfThumb, Step }
import ./shortlist { Shortlist }

// Each attempt counts for at least this much work, so that a tiny job is answered quickly.
const least_work = 100_000

// However low the limit, a job may use this much, so that a small one is still repacked.
const least_total_work = 500_000_000

// The search starts from this rule of thumb, and then tries the others in their order.
const first_rule = RuleOfThumb.all[0]

// The work that each stage of planning may use. A stage's first attempt and the top-up run to their
// end even if that takes more.
data Allowance {
  without_lifts: Int,
  with_lifts: Int,
  each_repacking: Int,
  total: Int,  // for all of those, and for topping up and checking each plan
}

fn Allowance.new(work_limit: Int) -> Allowance {
  Allowance {
    without_lifts: work_limit / 2,
    with_lifts: work_limit / 2,
    each_repacking: work_limit / 4,
    total: max(work_limit + work_limit / 4, least_total_work),
  }
}

// What a search tries to load. A shortlist ranks all of the job's pieces, so it can't go with only
// some of them.
type Goal =
  | everything(shortlists: List<Shortlist>)
  | only(counts: List<Size>)  // this many of each item

// `missed` has the positions of the steps whose pieces didn't go in.
type Attempt { steps: List<Step>, packing: Packing, missed: List<Size> }

type Search { lifts: Lifts, work_limit: Int, work: Int, best: Attempt }

// Stops when everything is loaded, or when its allowance of work runs out. It can't read the clock
// or real random numbers, so the same job and limit always give the same plan.
pub fn best_plan(take job: Job, work_limit: Int) -> Plan uses nothing {
  proved require all_differ(job.items)
  claim result.job == job

  cargo = Cargo.new(job)
  allowance = Allowance.new(work_limit)
  var searching = 0, finishing = 0
  fullest = fullest_attempt(cargo, allowance, edit searching)
  plan = fullest.packing.finish(cargo, edit finishing)

  // A new packing would have to be finished too, so as much again is set aside for that.
  spare = allowance.total - searching - 2 * finishing
  repack_without_lifts(cargo, plan, allowance.each_repacking, spare)
}

// Lifts are awkward, so they're only worth it if more gets loaded.
fn fullest_attempt(cargo: Cargo, allowance: Allowance, edit work: Int) -> Attempt {
  claim identical(result.packing.job, cargo.job)

  goal = Goal.everything(shortlist.all(cargo))
  tidy = search_without_lifts(cargo, goal, allowance.without_lifts)
  work += tidy.work
  if tidy.best.missed.is_empty() { return take tidy.best }

  var dense = Search.new(cargo, Lifts.allowed, tidy.best.steps, allowance.with_lifts)
  dense.improve(cargo, goal, RuleOfThumb.all)
  work += dense.work
  if dense.best.score() > tidy.best.score() { take dense.best } else { take tidy.best }
}

// A plan with lifts may only have hit on a better choice of pieces, which would fit without them
// too. Topping up can bring lifts back, but only by loading more, and then this tries again.
fn repack_without_lifts(
  cargo: Cargo,
  take plan: Plan,
  limit_for_each: Int,
  total_limit: Int,
) -> Plan {
  claim if (old plan).job == cargo.job { result.job == cargo.job }

  var work = 0
  while plan.has_lifts() and work < total_limit {
    limit = min(limit_for_each, total_limit - work)
    tidy = search_without_lifts(cargo, Goal.only(plan.loaded_counts()), limit)
    work += tidy.work
    if not tidy.best.missed.is_empty() { break }
    plan = tidy.best.packing.finish(cargo, edit work)
  }

  plan
}

fn search_without_lifts(cargo: Cargo, goal: Goal, work_limit: Int) -> Search {
  claim identical(result.best.packing.job, cargo.job)

  var search = Search.new(cargo, Lifts.avoided, goal.recipe(cargo, first_rule), work_limit)
  search.try_first_rule(cargo, goal)
  search.improve(cargo, goal, RuleOfThumb.all[1..])
  search
}

fn Goal.recipe(self, cargo: Cargo, rule: RuleOfThumb) -> List<Step> {
  match self {
    :everything(_) => recipe.by_rule(cargo, cargo.job.items.map(item => Size(item.count)), rule)
    :only(counts) => recipe.by_rule(cargo, counts, rule)
  }
}

fn Goal.shortlists(self) -> [Shortlist] {
  match self {
    :everything(shortlists) => shortlists
    :only(_) => []
  }
}

// Makes the first attempt, however low the limit is.
fn Search.new(cargo: Cargo, lifts: Lifts, take steps: List<Step>, work_limit: Int) -> Search {
  claim identical(result.best.packing.job, cargo.job)

  first = attempt(cargo, lifts, steps)
  Search { lifts, work_limit, work: first.work(cargo), best: first }
}

// Tries the first rule as `improve` tries each of the others, except that a shortlist that promises
// much more gets its turn even if the work has run out.
fn Search.try_first_rule(edit self, cargo: Cargo, goal: Goal) {
  claim if identical(old @best.packing.job, cargo.job) { identical(@best.packing.job, cargo.job) }

  for favored in goal.shortlists() {
    if favored.promises_much_more_than(@best.packing.volume) or not @is_over() {
      @consider(cargo, recipe.favoring(cargo, favored.counts, first_rule))
    }
  }

  if not @is_over() { @consider(cargo, goal.recipe(cargo, first_rule)) }
}

// Tries each rule with each shortlist and then with none, and spends the rest on random changes.
fn Search.improve(edit self, cargo: Cargo, goal: Goal, rules: [RuleOfThumb]) {
  claim if identical(old @best.packing.job, cargo.job) { identical(@best.packing.job, cargo.job) }

  for rule in rules {
    for favored in goal.shortlists() {
      if not @is_over() {
        @consider(cargo, recipe.favoring(cargo, favored.counts, rule))
      }
    }

    if not @is_over() { @consider(cargo, goal.recipe(cargo, rule)) }
  }

  var rng = random.new(1)
  while not @is_over() { @consider(cargo, @best.variation(cargo, edit rng)) }
}

// Another attempt would take about as long as the best one did.
fn Search.is_over(self) -> Bool {
  @best.missed.is_empty() or @work + @best.packing.work >= @work_limit
}

fn Search.consider(edit self, cargo: Cargo, take steps: List<Step>) {
  claim if identical(old @best.packing.job, cargo.job) { identical(@best.packing.job, cargo.job) }

  candidate = attempt(cargo, @lifts, steps)
  @work += candidate.work(cargo)
  if candidate.score() >= @best.score() { @best = candidate }
}

fn Attempt.work(self, cargo: Cargo) -> Int {
  max(@packing.work + costs.step * @steps.size + costs.glance * cargo.job.items.size, least_work)
}

// Volume comes first, since a few cartons are easier to send another way than a sofa is.
fn Attempt.score(self) -> (Int, Int) { (@packing.volume, -@missed.size) }

fn Attempt.variation(self, cargo: Cargo, edit rng: Rng) -> List<Step> {
  var steps = @steps
  at = if rng.chance(0.3) { @missed[rng.below(@missed.size)] } else { rng.below(steps.size) }
  recipe.change(edit steps, at, cargo, edit rng)

  // Some improvements take several changes, none of which helps by itself.
  while rng.chance(0.4) {
    recipe.change(edit steps, rng.below(steps.size), cargo, edit rng)
  }

  steps
}

fn attempt(cargo: Cargo, lifts: Lifts, take steps: List<Step>) -> Attempt {
  claim identical(result.packing.job, cargo.job)

  var packing = Packing.new(cargo, lifts), missed = List<Size>()
  for at, step in steps {
    has_just_missed = missed.last() == at - 1 and steps[at - 1].item == step.item
    if has_just_missed or not follow(edit packing, cargo, step) { missed.push(at) }
  }

  Attempt { steps, packing, missed }
}

// Returns whether the piece went in.
fn follow(edit packing: Packing, cargo: Cargo, step: Step) -> Bool {
  proved require identical(packing.job, cargo.job)

  choices = cargo.poses[step.item]
  if step.pose is some(pose) and packing.add(cargo, step.item, choices[pose..=pose], step.aim) {
    return true
  }

  packing.add(cargo, step.item, choices, step.aim)
}
