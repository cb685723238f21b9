// Turns a few numbers from 0 to 1, called genes, into the coils of a design. Each coil is fitted
// into the room that there is, so a search spends little time on layouts that are blocked.
import ../rules/clearance { is_clear }
import ../rules/coil { Coil, CoilSet, coils_of }
import ../rules/experiment { Experiment, float }
import ../rules/field { Source, total_field }
import ../rules/lengths { mm, nearest_length, nearest_position }
import ../rules/spools { usable_wires }
import ../rules/winding { Channel, Winding, room_for }
import ../rules/wire { Wire }
import ./designs { Design, least_radius }
import ./families { Family }
import ./rooms { Rooms, furthest }

pub type Sketcher {
  pub readonly design: Design,
  pub readonly experiment: Experiment,
  wires: List<Wire>,
  for_solenoid: Rooms,
  for_pair: Rooms,
}

pub fn Sketcher.new(design: Design, experiment: Experiment) -> Sketcher {
  claim result.design == design and identical(result.experiment, experiment)

  rooms = Rooms.for_pair(experiment)
  Sketcher {
    design,
    experiment,
    wires: usable_wires(experiment.spools),
    for_solenoid: Rooms.for_solenoid(experiment),
    for_pair: if design == :solenoid_with_ends {
      rooms.round_the_sample(experiment)
    } else {
      rooms
    },
  }
}

pub fn Sketcher.gene_count(self) -> Int {
  match @design {
    :classic(family) => 2 + 3 * family.rings().size
    :fitted_pair => 5
    :solenoid => 4
    :solenoid_with_ends => 9
  }
}

pub fn Sketcher.sketch(self, genes: [F64]) -> List<CoilSet>? {
  claim if result is some(sets) { @design.describes(sets, @experiment) }

  wire = @wire(genes[0])
  var sets = try @wound_with(wire, genes)
  if @design is not :classic(_) and @thinner_wire(wire, coils_of(sets)) is some(thinner) {
    sets = try @wound_with(thinner, genes)
  }

  if @design.describes(sets, @experiment) { sets } else { none }
}

fn Sketcher.wound_with(self, wire: Wire, genes: [F64]) -> List<CoilSet>? {
  match @design {
    :classic(family) => @classic(family, genes)
    :fitted_pair => [try @pair(wire, genes)]
    :solenoid => [try @solenoid(wire, genes)]
    :solenoid_with_ends => {
      middle = try @solenoid(wire, genes)
      ends = try @end_coils(middle.coil, genes[4..])
      [middle, ends]
    }
  }
}

// If the coils need too much current, it's the thickest wire that wouldn't in the same channels.
// Otherwise a search that had settled on thick wire could never make its coils smaller.
fn Sketcher.thinner_wire(self, wire: Wire, coils: [Coil]) -> Wire? {
  center = total_field(coils.map(coil => Source(coil).smoothed()), 0.0, 0.0).axial
  over = @experiment.coil_tesla() / center / float(@experiment.supply.amps)
  if over <= 1.0 { return none }
  @wires.first_where(it => it.outer_mm() * over.sqrt() <= wire.outer_mm())
}

// One gene gives the size and one the turns. Each ring then has a wire, and may stray a little from
// its ideal turns and position. Fitting it into a room could spoil the design, so it isn't.
fn Sketcher.classic(self, family: Family, genes: [F64]) -> List<CoilSet>? {
  size = between(mm(least_radius(@experiment)) / 2.0, mm(@experiment.axis_height), genes[0])
  most_turns = between(1.0, 100_000.0, genes[1])
  stray = if family == :helmholtz { 0.1 } else { 0.4 }
  var sets = List<CoilSet>()
  for index, ring in family.rings() {
    own = genes[2 + 3 * index..]
    (wire, is_pair) = (@wire(own[0]), ring.position != 0.0)
    side = (most_turns * ring.turns * between(0.7, 1.4, own[1])).sqrt() * wire.outer_mm()
    width = (side / wire.outer_mm()).ceil() * wire.outer_mm()
    depth = side * side / width
    coil = wound(
      wire,
      position: if is_pair {
        size * (ring.position + stray * (2.0 * own[2] - 1.0)).abs()
      } else {
        0.0
      },
      radius: size * ring.radius - depth / 2.0,
      width: side,
      depth: depth,
    )

    sets.push(CoilSet { coil, is_pair })
  }

  if is_clear(coils_of(sets), @experiment) { sets } else { none }
}

fn Sketcher.pair(self, wire: Wire, genes: [F64]) -> CoilSet? {
  radius = @radius(genes[1])
  width = radius * between(0.005, 20.0, genes[3])
  wanted = wound(
    wire,
    position: width / 2.0 + radius * between(0.02, 10.0, genes[2]),
    radius: radius,
    width: width,
    depth: radius * between(0.005, 3.0, genes[4]),
  )

  CoilSet { coil: try @for_pair.fit(wanted), is_pair: true }
}

fn Sketcher.solenoid(self, wire: Wire, genes: [F64]) -> CoilSet? {
  radius = @radius(genes[1])
  layers = (between(0.25, 2.0 * max(radius, 10.0), genes[3]) / wire.outer_mm()).ceil()
  wanted = wound(
    wire,
    position: 0.0,
    radius: radius,
    width: between(2.0 * radius, F64(furthest) / 1000.0, genes[2]),
    depth: layers * wire.outer_mm(),
  )

  CoilSet { coil: try @for_solenoid.fit(wanted), is_pair: false }
}

// They may sit on the solenoid or beyond it. One gauge is simpler, unless her spools call for two.
fn Sketcher.end_coils(self, solenoid: Coil, genes: [F64]) -> CoilSet? {
  (end, radius) = (mm(solenoid.winding.channel.width) / 2.0, mm(solenoid.radius))
  size = radius + mm(solenoid.winding.channel.depth)
  width = size * between(0.02, 3.0, genes[3])
  wanted = wound(
    if @experiment.spools.is_empty() { solenoid.winding.wire } else { @wire(genes[0]) },
    position: end - width / 2.0 + size * (3.0 * genes[2] - 1.5),
    radius: between(radius, 4.0 * size, genes[1]),
    width: width,
    depth: size * between(0.005, 2.0, genes[4]),
  )

  CoilSet { coil: try @for_pair.beside(solenoid, @experiment).fit(wanted), is_pair: true }
}

fn Sketcher.wire(self, gene: F64) -> Wire {
  @wires[(gene * F64(@wires.size)).to_int_clamped(0, @wires.size - 1)]
}

fn Sketcher.radius(self, gene: F64) -> F64 {
  between(mm(least_radius(@experiment)), mm(@experiment.axis_height), gene)
}

// Equal steps in a gene make equal ratios.
fn between(low: F64, high: F64, gene: F64) -> F64 { low * (high / low).pow(gene) }

// The nearest coil to this size that has a whole layer, in a channel that's cut to fit.
fn wound(wire: Wire, position: F64, radius: F64, width: F64, depth: F64) -> Coil {
  most = furthest / wire.outer
  across = (width / wire.outer_mm()).ceil().to_int_clamped(1, most)
  turns = (F64(across) * depth / wire.outer_mm()).round().to_int_clamped(across, across * most)
  channel = Channel { width: room_for(across, wire), depth: room_for(turns.ceil_div(across), wire) }
  Coil {
    position: nearest_position(position),
    radius: nearest_length(radius),
    winding: Winding.of(wire, channel, turns) else panic("they fit"),
  }
}
