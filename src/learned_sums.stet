// Learns a sum from each dead end, by adding up the constraints that led to it. This is the
// cutting-planes method of Elffers and Nordström's RoundingSat.
//
// A clause can only rule out one way of dealing twenty children between two rooms, and there are
// far too many ways. A sum can say that the count is wrong, whichever children they are.
part of solver

// These did well on centers of 130 children with two rooms for each age.
const dead_ends_per_sweep = 30
const dead_ends_until_forgotten = 200

// A sum that needs more than this is divided, so that adding two can't overflow.
const max_needed = 1_000_000

fn Solver.failed_before(self, condition: Condition, position: Size) -> Bool {
  @is_false(condition) and @choices[condition.choice()].made_at < position
}

// Returns the constraint as a sum, without the choices that are settled.
fn Solver.recall(edit self, id: Size) -> Sum {
  if @constraints[id].tally is some(tally) { @tallies[tally].used_at = @dead_ends }

  constraint = @constraints[id]
  var sum = Sum { needed: constraint.needed, weights: Map() }
  for at, condition in constraint.conditions {
    weight = constraint.tally.map(tally => @tallies[tally].weights[at]) else 1
    if @is_open(condition) or @choices[condition.choice()].level > 0 {
      sum.weights[condition] = weight
    } else if @holds(condition) {
      sum.needed -= weight
    }
  }

  sum
}

// Walks back along the trail, keeping a sum that's broken by what comes before `at`, until that sum
// would have forced a choice before the last guess that broke it.
fn Solver.learn_sum(edit self, broken: Size) {
  var sum = @recall(broken), at = @trail.size, level = @guesses.size
  var blamed = sum.weights.keys().filter(condition => @is_false(condition))
  while level > 0 {
    guessed_at = @guesses[level - 1]
    slack = sum.slack(condition => @failed_before(condition, guessed_at))
    if slack < 0 {
      (at, level) = (guessed_at, level - 1)
      continue
    }

    heaviest = @heaviest_failed_since(sum, guessed_at)
    if heaviest > slack {
      @bring_forward(blamed.map(condition => condition.choice()))
      return @keep_sum(sum, heaviest)
    }

    at = @trail[..at].find_last_where(made => sum.weights.has(made.negated()))
      else panic("the sum is broken")
    made = @trail[at]
    var reason = @recall(@choices[made.choice()].reason else panic("a guess alone would be forced"))
    reason.divide(reason.weights[made], condition => @failed_before(condition, at))
    blamed.append(reason.weights.keys().filter(condition => @failed_before(condition, at)))
    sum.add(reason, times: sum.weights[made.negated()])
    if sum.needed > max_needed {
      sum.divide(sum.needed / max_needed.isqrt(), condition => @failed_before(condition, at))
    }
  }

  @is_contradictory = true
}

fn Solver.heaviest_failed_since(self, sum: Sum, position: Size) -> Int {
  var heaviest = 0
  for condition, weight in sum.weights {
    if @is_false(condition) and not @failed_before(condition, position) {
      heaviest = max(heaviest, weight)
    }
  }

  heaviest
}

// Goes back to the first point at which the sum can't do without a condition that's that heavy.
fn Solver.keep_sum(edit self, take sum: Sum, heaviest: Int) {
  level = @guesses.partition_point(
    guessed_at => sum.slack(condition => @failed_before(condition, guessed_at)) >= heaviest
  )
  @undo_to(level)

  // What's left forces just as much now, and is quicker to keep up.
  slack = sum.slack(condition => @is_false(condition))
  sum.grant((condition, weight) => weight <= slack and not @is_false(condition))

  @learned.push(@tallies.size)
  @add_tally(sum.needed, sum.weights.map((condition, weight) => Term { condition, weight }))
}

// Every choice that's made updates its tallies, so those that haven't been of use lately are
// dropped.
fn Solver.sweep(edit self) {
  @restart()

  // A long search remembers more, or it could go around in circles.
  memory = dead_ends_until_forgotten + (@dead_ends - @began_at) / 3
  for tally in replace(edit @learned, []) {
    if @dead_ends - @tallies[tally].used_at <= memory {
      @learned.push(tally)
      continue
    }

    @tallies[tally].weights = []
    for condition in replace(edit @constraints[@tallies[tally].constraint].conditions, []) {
      edit stakes = @stakes[condition.code]
      at = stakes.find_last_where(stake => stake.tally == tally)
        else panic("a tally has its stakes")
      _ = stakes.swap_remove(at)
    }
  }
}
