// Finds yes-or-no choices that meet constraints of the form "at least n of these conditions hold",
// or shows that there are none. A condition may count for more than one. It knows nothing about
// daycare.
//
// The search is conflict-driven clause learning, as in a SAT solver. At each dead end it works out
// which choices were to blame, and never combines them again. So a crowded week in one year doesn't
// make it retry all the unrelated moves of another.
part learned_sums

import ./sums { Sum }

// Says that a choice is yes, or that it's no. The code is twice the choice's number, plus 1 for no.
pub type Condition { code: Size }

// Choice 0 is always yes.
pub const yes = Condition { code: 0 }
pub const no = Condition { code: 1 }

pub fn Condition.negated(self) -> Condition { Condition { code: @code ^ 1 } }
fn Condition.choice(self) -> Size { @code / 2 }

pub type Verdict = solved | impossible | gave_up

// What's learned from a dead end. A sum takes longer, but can spare a great many others.
pub type Lesson = clause | sum

// A condition that counts for `weight` when it holds.
pub data Term { condition: Condition, weight: Size }

// Only the first `needed + 1` conditions are watched, since nothing follows until one of them
// fails.
type Constraint { needed: Size, conditions: List<Condition>, tally: Size? = none }

// A constraint with weights isn't watched, and keeps a running total instead.
type Tally {
  constraint: Size,
  weights: List<Size>,  // One for each of the constraint's conditions, which are heaviest first.
  slack: Int,           // How much more weight may fail.
  used_at: Size,        // The last dead end that it helped to explain.
}

type Stake { tally: Size, weight: Size }

type Choice {
  guess: Condition,  // What to try first. After the first time, it's what the choice last was.
  rank: Size,  // Its latest position in the solver's `order`.
  level: Size = 0,  // How many guesses were in force when it was made.
  made_at: Size = 0,  // Its position on the trail.
  reason: Size? = none,  // The constraint that forced it, or none if it was guessed.
  is_blamed: Bool = false,  // This is only true while a dead end is being explained.
}

pub type Solver {
  lesson: Lesson,
  dead_ends: Size = 0,  // In all of its searches.
  began_at: Size = 0,   // How many it had met when the latest search began.
  choices: List<Choice> = [],
  is_true: List<Bool> = [],  // By a condition's code. Both sides of an open choice are false.
  watchers: List<List<Size>> = [],  // By a condition's code, the constraints that watch it.
  stakes: List<List<Stake>> = [],  // By a condition's code, what the tallies lose if it fails.
  constraints: List<Constraint> = [],
  tallies: List<Tally> = [],
  learned: List<Size> = [],  // The tallies that may be dropped, since they follow from the rest.
  is_contradictory: Bool = false,
  trail: List<Condition> = [],  // What's true, in the order that it became so.
  propagated: Size = 0,  // How much of the trail has had its consequences drawn.
  guesses: List<Size> = [],  // Where the guesses are on the trail.
  order: List<Size> = [],  // Choices are guessed from the end, and go there when they're blamed.
  open_below: Size = 0,  // No open choice has this rank or a higher one.
}

// On packed centers with several rooms for each age, this did better than 15 or 100.
const dead_ends_per_restart = 1_000

pub fn Solver.new(lesson: Lesson = :clause) -> Solver {
  var solver = Solver { lesson }
  solver.assign(solver.new_choice(guess: true), none)
  solver
}

// Returns the condition that a new choice is yes.
pub fn Solver.new_choice(edit self, guess: Bool) -> Condition {
  choice = @choices.size
  condition = Condition { code: 2 * choice }
  @choices.push(Choice { guess: if guess { condition } else { condition.negated() }, rank: choice })
  @is_true.grow_by(2, false)
  @watchers.grow_by(2, [])
  @stakes.grow_by(2, [])
  @order.push(choice)
  @open_below = @order.size
  condition
}

// Once the constraints are solved, this gives the answer.
pub fn Solver.holds(self, condition: Condition) -> Bool { @is_true[condition.code] }

fn Solver.is_false(self, condition: Condition) -> Bool { @holds(condition.negated()) }

fn Solver.is_open(self, condition: Condition) -> Bool {
  not @holds(condition) and not @is_false(condition)
}

// Constraints are added before `solve` is called. None may name a choice twice, apart from the
// constants `yes` and `no`.
pub fn Solver.at_least(edit self, count: Int, conditions: [Condition]) {
  needed = count - conditions.count(condition => @holds(condition))
  if needed <= 0 { return }

  open = conditions.filter(condition => @is_open(condition))
  if open.size < needed {
    @is_contradictory = true
  } else if open.size == needed {
    for condition in open { @assign(condition, none) }
  } else {
    @watch(Constraint { needed, conditions: open })
  }
}

pub fn Solver.at_most(edit self, count: Int, conditions: [Condition]) {
  @at_least(conditions.size - count, conditions.map(condition => condition.negated()))
}

// Like `at_most`, but each of the `bonuses` that holds raises the count by its weight.
pub fn Solver.at_most_plus(edit self, count: Int, conditions: [Condition], bonuses: [Term]) {
  if bonuses.is_empty() { return @at_most(count, conditions) }

  var terms =
    bonuses + conditions.map(condition => Term { condition: condition.negated(), weight: 1 })
  needed = conditions.size
    - count
    - terms.sum(term => if @holds(term.condition) { term.weight } else { 0 })
  if needed <= 0 { return }

  terms.retain(term => @is_open(term.condition))
  for edit term in terms { term.weight = min(term.weight, needed) }
  @add_tally(needed, terms)
}

// Says the same as `at_most_plus`, if each bonus only holds when the one before it does. It takes a
// constraint for each, but a bonus is then made to hold as soon as it's needed.
pub fn Solver.at_most_in_steps(edit self, count: Int, conditions: [Condition], bonuses: [Term]) {
  if bonuses.is_empty() { return @at_most(count, conditions) }

  var reached = count
  for at, bonus in bonuses {
    rest = Term { ..bonus, weight: bonuses[at..].sum(later => later.weight) }
    @at_most_plus(reached, conditions, [rest])
    reached += bonus.weight
  }
}

pub fn Solver.implies(edit self, premise: Condition, conclusion: Condition) {
  @at_least(1, [premise.negated(), conclusion])
}

// Returns a condition that holds whenever all of these do. It may hold at other times too, so it's
// only of use in `at_most`.
pub fn Solver.all_of(edit self, conditions: [Condition]) -> Condition {
  if conditions.has(no) { return no }
  if conditions.count(condition => condition != yes) <= 1 {
    return conditions.first_where(condition => condition != yes) else yes
  }

  guess = conditions.all(condition => @choices[condition.choice()].guess == condition)
  all = @new_choice(guess)
  @at_least(1, conditions.map(condition => condition.negated()) + [all])
  all
}

// Makes the condition hold in every later answer. Unlike a constraint, this may come after `solve`,
// whose answer can't then be read.
pub fn Solver.settle(edit self, condition: Condition) {
  @undo_to(0)
  @at_least(1, [condition])
}

// Looks for an answer in which `wanted` holds too. A later call begins from this one's choices and
// keeps what it learned, but isn't bound by what it wanted.
pub fn Solver.solve(edit self, max_dead_ends: Size, wanted: Condition = yes) -> Verdict {
  if @is_false(wanted) and @choices[wanted.choice()].level == 0 { return :impossible }

  @restart()
  @began_at = @dead_ends
  while not @is_contradictory {
    if @propagate() is some(broken) {
      if @guesses.is_empty() {
        @is_contradictory = true
        return :impossible
      }

      if @dead_ends - @began_at == max_dead_ends { return :gave_up }
      @back_out(broken)
    } else {
      // It's the first guess, so it can only fail if it fails whatever is guessed.
      if @is_false(wanted) { return :impossible }
      guess = (if @is_open(wanted) { wanted } else { @next_guess() }) else return :solved
      @guesses.push(@trail.size)
      @assign(guess, none)
    }
  }

  :impossible
}

fn Solver.back_out(edit self, broken: Size) {
  @dead_ends += 1
  match @lesson {
    :clause => {
      @learn(@explain(broken))
      if @dead_ends % dead_ends_per_restart == 0 { @restart() }
    }
    :sum => {
      @learn_sum(broken)
      if @dead_ends % dead_ends_per_sweep == 0 { @sweep() }
    }
  }
}

// Any of the conditions that have failed must have had their consequences drawn.
fn Solver.add_tally(edit self, needed: Size, take terms: List<Term>) {
  terms.sort_by(term => -term.weight)
  tally = @tallies.size
  for term in terms {
    @stakes[term.condition.code].push(Stake { tally, weight: term.weight })
  }

  @tallies.push(Tally {
    constraint: @constraints.size,
    weights: terms.map(term => term.weight),
    slack: terms.sum(term => if @is_false(term.condition) { 0 } else { term.weight }) - needed,
    used_at: @dead_ends,
  })

  @constraints.push(Constraint { needed, conditions: terms.map(term => term.condition), tally })
  if not @force_the_heavy(tally) { @is_contradictory = true }
}

fn Solver.watch(edit self, take constraint: Constraint) {
  for condition in constraint.conditions[..constraint.needed + 1] {
    @watchers[condition.code].push(@constraints.size)
  }

  @constraints.push(constraint)
}

fn Solver.assign(edit self, condition: Condition, reason: Size?) {
  edit choice = @choices[condition.choice()]
  choice.guess = condition
  choice.level = @guesses.size
  choice.made_at = @trail.size
  choice.reason = reason
  @is_true[condition.code] = true
  @trail.push(condition)
}

fn Solver.next_guess(edit self) -> Condition? {
  while @open_below > 0 {
    choice = @choices[@order[@open_below - 1]]
    if @is_open(choice.guess) { return choice.guess }
    @open_below -= 1
  }

  none
}

// Makes every choice that's forced. Returns a constraint that can no longer be met, if it finds
// one.
fn Solver.propagate(edit self) -> Size? {
  while @propagated < @trail.size {
    failed = @trail[@propagated].negated()
    @propagated += 1
    if not @tallies.is_empty() and @update_tallies(failed) is some(broken) { return broken }
    for at in reverse 0..@watchers[failed.code].size {
      id = @watchers[failed.code][at]
      if @watch_another(id, failed) {
        _ = @watchers[failed.code].swap_remove(at)
      } else if not @force_the_rest(id, failed) {
        return id
      }
    }
  }

  none
}

// Returns a constraint that can no longer be met, if there is one.
fn Solver.update_tallies(edit self, failed: Condition) -> Size? {
  for stake in @stakes[failed.code] { @tallies[stake.tally].slack -= stake.weight }
  for at in 0..@stakes[failed.code].size {
    tally = @stakes[failed.code][at].tally
    if not @force_the_heavy(tally) { return @tallies[tally].constraint }
  }

  none
}

// Returns false if all of the constraint's unwatched conditions have failed too.
fn Solver.watch_another(edit self, id: Size, failed: Condition) -> Bool {
  edit constraint = @constraints[id]
  for spare in constraint.needed + 1..constraint.conditions.size {
    condition = constraint.conditions[spare]
    if @is_true[condition.negated().code] { continue }

    watched = constraint.conditions.find(failed) else panic("a constraint has what it watches")
    constraint.conditions.swap(watched, spare)
    @watchers[condition.code].push(id)
    return true
  }

  false
}

// Makes the other watched conditions true, or returns false if one of them has failed.
fn Solver.force_the_rest(edit self, id: Size, failed: Condition) -> Bool {
  watched = @constraints[id].needed + 1
  if @constraints[id].conditions[..watched].any(other => other != failed and @is_false(other)) {
    return false
  }

  for at in 0..watched {
    condition = @constraints[id].conditions[at]
    if @is_open(condition) { @assign(condition, id) }
  }

  true
}

// Makes each condition true that the tally can't do without, or returns false if too many have
// failed.
fn Solver.force_the_heavy(edit self, tally: Size) -> Bool {
  (id, slack) = (@tallies[tally].constraint, @tallies[tally].slack)
  if slack < 0 { return false }
  for at in 0..@tallies[tally].weights.size {
    if @tallies[tally].weights[at] <= slack { break }
    condition = @constraints[id].conditions[at]
    if @is_open(condition) { @assign(condition, id) }
  }

  true
}

// Returns conditions that are all false now, though any solution has one of them. Only the first
// dates from the latest guess.
fn Solver.explain(edit self, broken: Size) -> List<Condition> {
  var earlier = List<Condition>(), blamed = List<Size>()
  var id = broken, unexplained = 0, at = @trail.size
  loop {
    for condition in @constraints[id].conditions {
      edit choice = @choices[condition.choice()]
      if choice.is_blamed or choice.level == 0 or not @is_true[condition.negated().code] {
        continue
      }

      // A tally's lighter conditions can still fail after it has forced a heavy one.
      if choice.made_at >= at { continue }

      choice.is_blamed = true
      blamed.push(condition.choice())
      if choice.level == @guesses.size { unexplained += 1 } else { earlier.push(condition) }
    }

    at = @trail[..at].find_last_where(made => @choices[made.choice()].is_blamed)
      else panic("the latest guess led to the dead end")
    unexplained -= 1
    if unexplained == 0 { break }
    id = @choices[@trail[at].choice()].reason else panic("only a level's first choice is a guess")
  }

  @bring_forward(blamed)
  earlier.sort_by(condition => -@choices[condition.choice()].level)
  earlier.insert(0, @trail[at].negated())
  earlier
}

// Has the choices that were blamed for a dead end guessed first, once they're open again.
fn Solver.bring_forward(edit self, take blamed: List<Size>) {
  blamed.sort_by(choice => @choices[choice].rank)
  blamed.dedup()
  for choice in blamed {
    @choices[choice].is_blamed = false
    @choices[choice].rank = @order.size
    @order.push(choice)
  }
}

// Goes back to the first point at which the explanation forces a choice, and makes that choice.
fn Solver.learn(edit self, take explanation: List<Condition>) {
  forced = explanation[0]
  if explanation.size == 1 {
    @undo_to(0)
    return @assign(forced, none)
  }

  @undo_to(@choices[explanation[1].choice()].level)
  @assign(forced, @constraints.size)
  @watch(Constraint { needed: 1, conditions: explanation })
}

// Takes back all but that many guesses.
fn Solver.undo_to(edit self, level: Size) {
  kept = @guesses.get(level) else return
  if not @tallies.is_empty() {
    for condition in @trail[kept..@propagated] {
      for stake in @stakes[condition.negated().code] { @tallies[stake.tally].slack += stake.weight }
    }
  }

  for condition in @trail[kept..] {
    @is_true[condition.code] = false
    @open_below = max(@open_below, @choices[condition.choice()].rank + 1)
  }

  @trail.truncate(kept)
  @guesses.truncate(level)
  @propagated = kept
}

// Starts again with what's been learned, and drops the entries in `order` that are out of date.
fn Solver.restart(edit self) {
  @undo_to(0)
  for rank, choice in replace(edit @order, []) {
    if @choices[choice].rank != rank { continue }
    @choices[choice].rank = @order.size
    @order.push(choice)
  }

  @open_below = @order.size
}
