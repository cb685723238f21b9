// The document that the person edits and saves.
import json { Json }
import ./coil { Coil, CoilSet, coils_of }
import ./clearance { obstacle_for }
import ./experiment { Experiment }
import ./lengths { Length, Position, mm, nearest_length, nearest_position }
import ./winding { Channel, Winding }

// The page redraws the field at every move, which gets slow with more coils than this.
pub const max_sets = 8

pub data Plan { experiment: Experiment, sets: List<CoilSet> }
  where sets.size <= max_sets, "has too many coils"

pub Plan is Json

// Every check begins with this list, so it has all of each set's coils, and no others.
pub fn Plan.coils(self) -> List<Coil> {
  claim result == @sets.flat_map(set => set.coils())
  claim result.size == @sets.sum(set => if set.is_pair { 2 } else { 1 })
  claim every set in @sets {
    every coil in set.coils() { result.has(coil) }
  }

  claim every coil in result {
    any set in @sets { set.includes(coil) }
  }

  coils_of(@sets)
}

// A coil with the name that it has on the page, and the place of its set in the plan.
pub data Named { key name: Text, set: Int, coil: Coil }

pub fn letter(set: Int) -> Text { "{Char(u8('A') + u8(set))}" }

// They're in the same order as `coils`. The coils of a pair are A1 and A2, from left to right.
pub fn Plan.named_coils(self) -> List<Named> {
  // The coils that are drawn and listed for winding are the ones that were checked.
  claim result.map(it => it.coil) == @coils()
  claim every it in result { 0 <= it.set < @sets.size and @sets[it.set].includes(it.coil) }

  var named = List<Named>()
  for index, set in @sets {
    spec before = named.map(it => it.coil)
    coils = set.coils()
    for side, coil in coils {
      invariant named.map(it => it.coil) == before + coils[..side]

      name = if set.is_pair { "{letter(index)}{side + 1}" } else { letter(index) }
      named.push(Named { name, set: index, coil })
    }
  }

  named
}

// Moves one coil of a set, and its twin follows.
pub fn Plan.place(edit self, index: Int, position: Position, radius: Length) {
  require 0 <= index < @sets.size

  // The set has a coil just where it was put, and nothing else about the plan changes.
  claim @sets[index].includes(Coil { ..old @sets[index].coil, position, radius })
  claim @sets[index].is_pair == old @sets[index].is_pair
  claim identical(@experiment, old @experiment) and @sets.size == old @sets.size
  claim every other, set in old @sets { other == index or @sets[other] == set }

  edit set = @sets[index]
  set.coil.position = if set.is_pair { position.abs() } else { position }
  set.coil.radius = radius
}

pub fn Plan.has_room_for_a_set(self) -> Bool { @sets.size < max_sets }

// The new set is like the last one, and goes in the nearest free place to the right of the center.
pub fn Plan.add_set(edit self, is_pair: Bool) {
  if not @has_room_for_a_set() { return }
  var set = CoilSet { coil: @sets.last()?.coil else first_coil(@experiment), is_pair }
  start = if is_pair { mm(set.coil.radius) / 2.0 } else { 0.0 }
  for step in 0..400 {
    set.coil.position = nearest_position(start.round() + 5.0 * F64(step))
    if @is_free(set) { break }
  }

  if not @is_free(set) { set.coil.position = nearest_position(start) }
  @sets.push(set)
}

fn Plan.is_free(self, set: CoilSet) -> Bool {
  coils = set.coils() + @coils()
  for index in 0..set.coils().size {
    if obstacle_for(coils, index, @experiment) is not none { return false }
  }

  true
}

fn first_coil(experiment: Experiment) -> Coil {
  winding = Winding.of(:awg20, Channel { width: 10, depth: 10 }, 100) else panic("121 turns fit")
  Coil { position: 0, radius: nearest_length(0.6 * mm(experiment.axis_height)), winding }
}

// Turns a pair into two single coils, which can then be moved apart from each other.
pub fn Plan.split_pair(edit self, index: Int) {
  claim @coils() == old @coils()

  if not @has_room_for_a_set() { return }
  [left, right] = @sets[index].coils() else return
  @sets[index] = CoilSet { coil: left, is_pair: false }
  @sets.insert(index + 1, CoilSet { coil: right, is_pair: false })
}
