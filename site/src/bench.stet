// The plan that's on the bench, and what follows from it.
import storage
import ./examples
import ./rules/review { Review }

live store = storage.slot("plan", examples.vapor_cell())

pub live plan = @store.value
pub live experiment = @plan.experiment
pub live coils = @plan.named_coils()
pub live review = Review(@plan.coils(), @experiment)
