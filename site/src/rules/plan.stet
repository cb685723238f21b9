// The document that the person edits and saves.
import json { Json }
import ./coil { Coil, CoilSet, coils_of }
import ./experiment { Experiment }

// The page redraws the field at every move, which gets slow with more coils than this.
pub const max_sets = 8

pub data Plan { experiment: Experiment, sets: List<CoilSet> }
  where sets.size <= max_sets, "has too many coils"

pub Plan is Json

pub fn Plan.coils(self) -> List<Coil> { coils_of(@sets) }

// A coil with the name that it has on the page, and the place of its set in the plan.
pub data Named { key name: Text, set: Int, coil: Coil }

pub fn letter(set: Int) -> Text { "{Char(u8('A') + u8(set))}" }

// They're in the same order as `coils`. The coils of a pair are A1 and A2, from left to right.
pub fn Plan.named_coils(self) -> List<Named> {
  var named = List<Named>()
  for index, set in @sets {
    for side, coil in set.coils() {
      name = if set.is_pair { "{letter(index)}{side + 1}" } else { letter(index) }
      named.push(Named { name, set: index, coil })
    }
  }

  named
}
