// The plan that's on the bench, and what follows from it. Every change goes through here, so each
// one is saved and can be undone.
import storage
import extra/undo { History }
import ./examples
import ./rules/coil { CoilSet }
import ./rules/plan { Plan }
import ./rules/review { Review }

live store = storage.slot("plan", examples.vapor_cell(), on.outside_change: start_afresh())
var history = History<Plan>.new(200)
var chosen_set = 0

pub live plan = @store.value
pub live experiment = @plan.experiment
pub live coils = @plan.named_coils()
pub live review = Review(@plan.coils(), @experiment)

// The set that's open for editing. It's -1 if there are none.
pub live selected = min(@chosen_set, @plan.sets.size - 1)

pub live can_undo = @history.can_undo()
pub live can_redo = @history.can_redo()

pub fn select(set: Int) { @chosen_set = set }

pub fn change(make_change: fn(edit Plan)) {
  var changed = copy @store.value
  @history.change(edit changed, it => make_change(edit it))
  @store.set(changed)
}

pub fn change_set(index: Int, make_change: fn(edit CoilSet)) {
  change(it => make_change(edit it.sets[index]))
}

pub fn step_back() {
  var earlier = copy @store.value
  if @history.undo(edit earlier) { @store.set(earlier) }
}

pub fn step_forward() {
  var later = copy @store.value
  if @history.redo(edit later) { @store.set(later) }
}

// Another tab has changed the plan, and Undo mustn't erase its work.
fn start_afresh() { @history.clear() }
