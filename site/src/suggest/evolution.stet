// Storn and Price's differential evolution. It's slower than the simplex, but it needs no good
// start, and isn't stopped by the steps in a cost where turns and layers are whole numbers.
import random { Rng }

data Member { genes: List<F64>, cost: F64 }

const members_per_gene = 8
const rounds_per_gene = 20

// The share of a trial's genes that are new.
const crossover = 0.85

// Once the members' costs are all this close, there's nothing left to learn from them.
const settled = 0.001

// Every gene is from 0 to 1, and the same seed gives the same result. `cost` is also given the cost
// to beat, and may give any higher one as soon as it knows that it won't.
pub fn evolve(count: Int, seed: Int, cost: fn([F64], F64) -> F64) -> List<F64> {
  require count > 0

  var rng = random.new(seed)
  var members = List.filled_by(members_per_gene * count, _ => {
    genes = List.filled_by(count, _ => rng.float())
    Member { cost: cost(genes, F64.infinity()), genes }
  })

  rounds = rounds_per_gene * count
  for round in 0..rounds {
    members.sort_by(it => it.cost)
    if members[members.size - 1].cost - members[0].cost < settled { break }

    // At first any member may lead, which keeps the search wide, and at last only the best.
    leaders = 1 + (members.size - 1) * (rounds - 1 - round) / rounds
    for index in 0..members.size {
      genes = trial(members, index, leaders, edit rng)
      tried = cost(genes, members[index].cost)
      if tried <= members[index].cost { members[index] = Member { genes, cost: tried } }
    }
  }

  members.min_by(it => it.cost)?.genes else panic("there are members")
}

// A leader's genes, moved by part of the difference between two other members'.
fn trial(members: [Member], index: Int, leaders: Int, edit rng: Rng) -> List<F64> {
  leader = members[rng.below(leaders)]
  (from, to) = (members[rng.below(members.size)], members[rng.below(members.size)])
  share = 0.4 + 0.5 * rng.float()
  own = members[index].genes
  List.filled_by(own.size, at => {
    if not rng.chance(crossover) { return own[at] }
    (leader.genes[at] + share * (to.genes[at] - from.genes[at])).clamp(0.0, 1.0)
  })
}

test "it finds the deepest of many pits, though their sides are steps" {
  found = evolve(4, each(0..5), (at, _) => {
    (x, y) = ((at[0] * 200.0).round() - 170.0, (at[1] * 200.0).round() - 30.0)
    x.hypot(y) - 20.0 * ((x / 5.0).cos() + (y / 5.0).cos())
  })

  expect found[0].is_near(0.85, 0.003) and found[1].is_near(0.15, 0.003)
}
