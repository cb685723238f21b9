// A coil that's being dragged.
import ./rules/lengths { mm, nearest_length, nearest_position }
import ./rules/plan { Named, Plan }

// A place on the bench, in millimeters along the axis and above it.
pub data Spot { z: F64, y: F64 }

// A drag either slides the coil or resizes it, so a shaky hand can't do both.
type Effect = undecided | slide | resize

pub type Drag { held: Named, from: Spot, to: Spot, effect: Effect = :undecided }

pub fn Drag.new(held: Named, from: Spot) -> Drag { Drag { held, from, to: from } }

// Nothing happens until the pointer has gone further than `slack`, so a click moves nothing.
pub fn Drag.follow(edit self, to: Spot, slack: F64) {
  @to = to
  (along, across) = ((to.z - @from.z).abs(), (to.y - @from.y).abs())
  if @effect == :undecided and along.hypot(across) > slack {
    @effect = if along >= across { :slide } else { :resize }
  }
}

pub fn Drag.applied_to(self, plan: Plan) -> Plan {
  var moved = plan
  (position, radius) = (@held.coil.position, @held.coil.radius)
  along = @to.z - @from.z
  outward = if @from.y < 0.0 { @from.y - @to.y } else { @to.y - @from.y }
  match @effect {
    :undecided => {}
    :slide => moved.place(@held.set, nearest_position(snapped(mm(position) + along)), radius)
    :resize => moved.place(@held.set, position, nearest_length(snapped(mm(radius) + outward)))
  }

  moved
}

fn snapped(millimeters: F64) -> F64 { (millimeters * 2.0).round() / 2.0 }
