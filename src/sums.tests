import random
import ./solver { Solver }

fn six_choices() -> List<Condition> {
  var solver = Solver()
  List.filled_by(6, _ => solver.new_choice(guess: true))
}

fn some_sum(edit rng: random.Rng, choices: [Condition]) -> Sum {
  var sum = Sum { needed: rng.between(1, 12), weights: Map() }
  for choice in rng.sample(choices, rng.between(2, 6)) {
    sum.weights[if rng.chance(0.5) { choice } else { choice.negated() }] = rng.between(1, 7)
  }

  sum
}

// Bit n says whether choice n is yes.
fn Sum.is_met(self, choices: [Condition], bits: Int) -> Bool {
  @slack(condition => any at, choice in choices {
    condition == if (bits >> at) % 2 == 1 { choice.negated() } else { choice }
  }) >= 0
}

test "opposite conditions cancel" {
  [a, b, c, ..] = six_choices() else panic("there are six")
  var sum = Sum { needed: 3, weights: Map.of_pairs([(a, 3), (b, 1), (c, 1)]) }
  sum.add(Sum { needed: 1, weights: Map.of_pairs([(a.negated(), 1), (c, 1)]) }, times: 2)
  expect sum == Sum { needed: 3, weights: Map.of_pairs([(a, 1), (b, 1), (c, 3)]) }
}

test "no step rules out an answer that met the sums before it" {
  var rng = random.new(1)
  choices = six_choices()
  for _ in 0..300 {
    (one, other) = (some_sum(edit rng, choices), some_sum(edit rng, choices))
    picked = some_sum(edit rng, choices).weights
    var added = copy one, divided = copy one, granted = copy one
    added.add(other, rng.between(1, 4))
    divided.divide(rng.between(1, 5), condition => picked.has(condition))
    granted.grant((condition, _) => picked.has(condition))
    for bits in 0..1 << 6 {
      if not one.is_met(choices, bits) { continue }
      expect divided.is_met(choices, bits) and granted.is_met(choices, bits)
      expect added.is_met(choices, bits) or not other.is_met(choices, bits)
    }

    // A sum that's broken stays broken when it's divided.
    if one.slack(condition => picked.has(condition)) < 0 {
      expect divided.slack(condition => picked.has(condition)) < 0
    }
  }
}
