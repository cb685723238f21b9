// Storn and Price's differential evolution. It's slower than the simplex, but it needs no good
// start, and isn't stopped by the steps in a cost where turns and layers are whole numbers.
import random { Rng }

data Member { genes: List<F64>, cost: F64 }

const members_per_gene = 8
const rounds_per_gene = 20

// The share of a trial's genes that are new.
const crossover = 0.85

// Once the members' costs are all this close, there's nothing left to learn from them.
const settled = 0.001

// The genes that cost least, and all those that were given a note, in the order that they were
// tried.
pub data Evolved<Note> { best: List<F64>, noted: List<(Note, List<F64>)> }

// Every gene is from 0 to 1, and the same seed gives the same result. `judge` gives the cost of
// some genes, and a note if they're worth keeping. It's also given the cost to beat, and may give
// any higher one as soon as it knows that it won't.
pub fn evolve<Note: Owned>(
  count: Int,
  seed: Int,
  judge: fn([F64], F64) -> (F64, Note?),
) -> Evolved<Note> {
  require count > 0

  var rng = random.new(seed), noted = List<(Note, List<F64>)>()
  var members = List.filled_by(members_per_gene * count, _ => {
    judged(List.filled_by(count, _ => rng.float()), F64.infinity(), judge, edit noted)
  })

  rounds = rounds_per_gene * count
  for round in 0..rounds {
    members.sort_by(it => it.cost)
    if members[members.size - 1].cost - members[0].cost < settled { break }

    // At first any member may lead, which keeps the search wide, and at last only the best.
    leaders = 1 + (members.size - 1) * (rounds - 1 - round) / rounds
    for index in 0..members.size {
      genes = trial(members, index, leaders, edit rng)
      tried = judged(genes, members[index].cost, judge, edit noted)
      if tried.cost <= members[index].cost { members[index] = tried }
    }
  }

  Evolved { best: members.min_by(it => it.cost)?.genes else panic("there are members"), noted }
}

fn judged<Note: Owned>(
  take genes: List<F64>,
  to_beat: F64,
  judge: fn([F64], F64) -> (F64, Note?),
  edit noted: List<(Note, List<F64>)>,
) -> Member {
  (cost, note) = judge(genes, to_beat)
  if take note is some(it) { noted.push((it, genes)) }
  Member { genes, cost }
}

// A leader's genes, moved by part of the difference between two other members'.
fn trial(members: [Member], index: Int, leaders: Int, edit rng: Rng) -> List<F64> {
  leader = members[rng.below(leaders)]
  (from, to) = (members[rng.below(members.size)], members[rng.below(members.size)])
  share = 0.4 + 0.5 * rng.float()
  own = members[index].genes
  List.filled_by(own.size, at => {
    if not rng.chance(crossover) { return own[at] }
    (leader.genes[at] + share * (to.genes[at] - from.genes[at])).clamp(0.0, 1.0)
  })
}

test "evolution finds the deepest of many pits, though their sides are steps" {
  evolved = evolve(4, each(0..5), (at, _) => {
    (x, y) = ((at[0] * 200.0).round() - 170.0, (at[1] * 200.0).round() - 30.0)
    cost = x.hypot(y) - 20.0 * ((x / 5.0).cos() + (y / 5.0).cos())
    (cost, if cost < 0.0 { some(cost) } else { none })
  })

  found = evolved.best
  expect found[0].is_near(0.85, 0.003) and found[1].is_near(0.15, 0.003)

  // The notes include genes that were later bettered, and none that weren't worth keeping.
  expect evolved.noted.any(((_, genes)) => genes == found)
  expect evolved.noted.any(((cost, _)) => cost > -20.0)
  expect evolved.noted.all(((cost, _)) => cost < 0.0)
}
