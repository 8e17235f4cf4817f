import random

// Every pigeon needs a hole of its own.
fn pigeons_in_holes(pigeons: Size, holes: Size, lesson: Lesson = :clause) -> Solver {
  var solver = Solver(lesson), sits = List<List<Condition>>()
  for _ in 0..pigeons {
    row = List.filled_by(holes, _ => solver.new_choice(guess: false))
    solver.at_least(1, row)
    sits.push(row)
  }

  for hole in 0..holes { solver.at_most(1, sits.map(row => row[hole])) }
  solver
}

test "it solves what it can, refutes what it can't, and says when it gave up" {
  expect pigeons_in_holes(8, 8).solve(100_000) == :solved
  expect pigeons_in_holes(8, 7).solve(100_000) == :impossible
  expect pigeons_in_holes(8, 7).solve(10) == :gave_up
}

test "sums settle in a few dead ends a count that's beyond clauses" {
  expect pigeons_in_holes(21, 20, :clause).solve(1_000) == :gave_up
  expect pigeons_in_holes(21, 20, :sum).solve(1_000) == :impossible
  expect pigeons_in_holes(20, 20, :sum).solve(1_000) == :solved
}

test "a free choice keeps its guess" {
  var solver = Solver()
  (a, b) = (solver.new_choice(guess: true), solver.new_choice(guess: false))
  solver.at_least(2, [yes, no, yes, a.negated(), b])
  expect solver.solve(0) == :solved and solver.holds(a) and not solver.holds(b)
}

// At least `count` of these choices have the value that's beside them.
data Rule { count: Int, wanted: List<(Int, Bool)> }

fn Rule.is_met(self, value: fn(Int) -> Bool) -> Bool {
  @wanted.count(((choice, is_yes)) => value(choice) == is_yes) >= @count
}

test "it agrees with trying every assignment" {
  lesson = each(Lesson.all)
  var rng = random.new(1), solved = 0
  numbers = List.filled_by(10, number => number)
  for _ in 0..1_000 {
    rules = List.filled_by(rng.between(25, 65), _ => {
      size = rng.between(3, 7)
      wanted = rng.sample(numbers, size).map(number => (number, rng.chance(0.5)))
      Rule { count: rng.between(1, size / 2), wanted }
    })

    var solver = Solver(lesson)
    choices = numbers.map(_ => solver.new_choice(guess: rng.chance(0.5)))
    for rule in rules {
      solver.at_least(rule.count, rule.wanted.map(((at, is_yes)) => if is_yes {
        choices[at]
      } else {
        choices[at].negated()
      }))
    }

    if any bits in 0..1 << 10 { rules.all(rule => rule.is_met(at => (bits >> at) % 2 == 1)) } {
      expect solver.solve(100_000) == :solved
      expect rules.all(rule => rule.is_met(at => solver.holds(choices[at])))
      solved += 1
    } else {
      expect solver.solve(100_000) == :impossible
    }
  }

  expect 200 < solved < 800  // Both answers get plenty of trials.
}

// At most `count` of the `limited` choices have the value that's beside them, and more for each
// bonus that does.
data Limit { count: Int, limited: List<(Int, Bool)>, bonuses: List<(Int, Bool, Size)> }

fn Limit.is_met(self, value: fn(Int) -> Bool) -> Bool {
  earned =
    @bonuses.sum(((choice, is_yes, weight)) => if value(choice) == is_yes { weight } else { 0 })
  @limited.count(((choice, is_yes)) => value(choice) == is_yes) <= @count + earned
}

fn some_limits(edit rng: random.Rng, count: Size, choices: Size = 10) -> List<Limit> {
  List.filled_by(count, _ => {
    named = rng.sample(List.filled_by(choices, number => number), rng.between(5, 9))
    bonuses = rng.between(0, 3)
    Limit {
      count: named.size / 2 - bonuses + rng.between(0, 1),
      limited: named[bonuses..].map(number => (number, rng.chance(0.5))),
      bonuses: named[..bonuses].map(number => (number, rng.chance(0.5), Size(rng.between(1, 4)))),
    }
  })
}

fn Condition.being(self, is_yes: Bool) -> Condition {
  if is_yes { self } else { @negated() }
}

fn Solver.keep(edit self, limit: Limit, choices: [Condition]) {
  @at_most_plus(
    limit.count,
    limit.limited.map(((at, is_yes)) => choices[at].being(is_yes)),
    limit.bonuses.map(((at, is_yes, weight)) => Term {
      condition: choices[at].being(is_yes),
      weight,
    }),
  )
}

fn can_meet(limits: [Limit]) -> Bool {
  any bits in 0..1 << 10 {
    limits.all(limit => limit.is_met(at => (bits >> at) % 2 == 1))
  }
}

test "with weights too, it agrees with trying every assignment" {
  lesson = each(Lesson.all)
  var rng = random.new(2), solved = 0
  for _ in 0..1_000 {
    limits = some_limits(edit rng, rng.between(15, 45))
    var solver = Solver(lesson)
    choices = List.filled_by(10, _ => solver.new_choice(guess: rng.chance(0.5)))
    for limit in limits { solver.keep(limit, choices) }
    if can_meet(limits) {
      expect solver.solve(100_000) == :solved
      expect limits.all(limit => limit.is_met(at => solver.holds(choices[at])))
      solved += 1
    } else {
      expect solver.solve(100_000) == :impossible
    }
  }

  expect 200 < solved < 800
}

test "it can be asked again and again, and is only bound by what's been settled" {
  lesson = each(Lesson.all)
  var rng = random.new(3), verdicts = Map<Verdict, Int>()
  for _ in 0..200 {
    var limits = some_limits(edit rng, rng.between(10, 30)), solver = Solver(lesson)
    choices = List.filled_by(10, _ => solver.new_choice(guess: rng.chance(0.5)))
    for limit in limits { solver.keep(limit, choices) }
    for _ in 0..8 {
      (at, is_yes) = (rng.below(10), rng.chance(0.5))
      with_wanted = limits + [Limit { count: 0, limited: [(at, not is_yes)], bonuses: [] }]
      max_dead_ends: Size = if rng.chance(0.3) { 0 } else { 100_000 }
      verdict = solver.solve(max_dead_ends, wanted: choices[at].being(is_yes))
      match verdict {
        :solved => expect with_wanted.all(limit => limit.is_met(n => solver.holds(choices[n])))
        :impossible => expect not can_meet(with_wanted)
        :gave_up => expect max_dead_ends == 0
      }

      verdicts.increment(verdict)
      if rng.chance(0.2) {
        solver.settle(choices[at].being(is_yes))
        limits = with_wanted
      }
    }
  }

  expect Verdict.all.all(verdict => (verdicts.get(verdict) else 0) >= 50)
}

test "a limit in steps takes a bonus as soon as it's needed, with no dead end" {
  taken = each(0..=8)
  var solver = Solver()
  bonuses = List.filled_by(3, _ => Term { condition: solver.new_choice(guess: false), weight: 2 })
  for at in 1..3 {
    solver.implies(bonuses[at].condition, bonuses[at - 1].condition)
  }

  limited = List.filled_by(8, at => solver.new_choice(guess: at < taken))
  solver.at_most_in_steps(1, limited, bonuses)

  expect solver.solve(0) == :solved
  expect limited.count(condition => solver.holds(condition)) == min(taken, 7)
  expect bonuses.count(bonus => solver.holds(bonus.condition)) == min(taken, 7) / 2
}

// These are too large to try every assignment, and take enough dead ends for sums to be forgotten.
test "sums and clauses agree on long searches" {
  var rng = random.new(4), verdicts = Set<Verdict>(), longest = 0
  for _ in 0..8 {
    limits = some_limits(edit rng, rng.between(100, 160), choices: 60)
    var answers = List<Verdict>()
    for lesson in Lesson.all {
      var solver = Solver(lesson)
      choices = List.filled_by(60, _ => solver.new_choice(guess: true))
      for limit in limits { solver.keep(limit, choices) }
      verdict = solver.solve(100_000)
      if verdict == :solved {
        expect limits.all(limit => limit.is_met(at => solver.holds(choices[at])))
      }

      if lesson == :sum { longest = max(longest, solver.dead_ends) }
      answers.push(verdict)
    }

    expect answers[0] == answers[1]
    verdicts.add(answers[0])
  }

  expect verdicts == Set.of([Verdict.solved, Verdict.impossible])
    and longest > 3 * dead_ends_until_forgotten
}
