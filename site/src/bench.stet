// The plan that's on the bench, and what follows from it. Every change goes through here, so each
// one is saved and can be undone.
import storage
import extra/undo { History }
import ./drag { Drag, Spot }
import ./examples
import ./rules/coil { CoilSet }
import ./rules/experiment { Experiment }
import ./rules/plan { Named, Plan }
import ./rules/review { Review }
import ./suggest/suggestion { Suggestion }

live store = storage.slot("plan", examples.vapor_cell(), on.outside_change: start_afresh())
live previous = storage.slot<Plan?>("previous-plan", none)
var history = History<Plan>.new(200)
var chosen_set = 0

// The sidebar shows one of these.
pub table Topic | label: Str {
  coils         | "Coils"
  sample        | "Sample"
  supports      | "Supports"
  power         | "Power"
  wire          | "Wire"
}

pub var topic = Topic.coils

// A drag changes what's shown at every move, and is saved as one step when it ends.
var drag: Drag? = none

pub live is_dragging = @drag is not none
pub live saved_plan = @store.value
pub live previous_plan = @previous.value
pub live is_unreadable = @store.is_unreadable
pub live plan = @drag.map(it => it.applied_to(@saved_plan)) else @saved_plan
pub live experiment = @plan.experiment
pub live coils = @plan.named_coils()
pub live review = Review(@plan.coils(), @experiment)

// The set that's open for editing. It's -1 if there are none.
pub live selected = min(@chosen_set, @plan.sets.size - 1)

pub live can_undo = @history.can_undo()
pub live can_redo = @history.can_redo()

pub fn show(chosen: Topic) { @topic = chosen }

pub fn select(set: Int) {
  @chosen_set = set
  @topic = :coils
}

pub fn change(make_change: fn(edit Plan)) {
  @drag = none
  var changed = copy @store.value
  @history.change(edit changed, it => make_change(edit it))
  @store.set(changed)
}

// Returns false, and opens nothing, if that would leave no stored copy of her plan.
pub fn open(take other: Plan) -> Bool {
  if examples.is_worth_keeping(@store.value, other) {
    earlier = copy @previous.value
    @previous.set(@store.value)

    // If the browser couldn't store her plan in the first place, there's no copy to protect.
    if @previous.has_failed and not @store.has_failed {
      @previous.set(earlier)
      return false
    }
  }

  change(it => it = copy other)
  select(0)
  true
}

pub fn use(suggestion: Suggestion) {
  change(it => suggestion.apply_to(edit it))
  select(0)
}

pub fn change_set(index: Int, make_change: fn(edit CoilSet)) {
  change(it => make_change(edit it.sets[index]))
}

pub fn change_experiment(make_change: fn(edit Experiment)) {
  change(it => make_change(edit it.experiment))
}

pub fn step_back() {
  @drag = none
  var earlier = copy @store.value
  if @history.undo(edit earlier) { @store.set(earlier) }
}

pub fn step_forward() {
  @drag = none
  var later = copy @store.value
  if @history.redo(edit later) { @store.set(later) }
}

// Another tab has changed the plan, and Undo mustn't erase its work.
fn start_afresh() {
  @drag = none
  @history.clear()
}

pub fn begin_drag(named: Named, from: Spot) {
  select(named.set)
  @drag = Drag(named, from)
}

pub fn continue_drag(to: Spot, slack: F64) {
  if edit @drag is some(held) { held.follow(to, slack) }
}

pub fn finish_drag() {
  moved = copy @plan
  change(it => it = copy moved)
}

pub fn cancel_drag() { @drag = none }
