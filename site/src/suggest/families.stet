// The classic arrangements of thin coils that give an even field. A suggestion starts from one.

// A radius and a position are shares of the largest radius, and turns are a share of the most
// turns. A ring that's off center stands for a pair.
pub data Ring { radius: F64, position: F64, turns: F64 }

pub table Family | title: Str              | summary: Str {
  helmholtz      | "Helmholtz pair"        | "Two matching coils. It's the simplest to build."
  barker         | "Three coils"           | "Barker's design, with a smaller winding round the middle."
  lee_whiting    | "Four coils"            | "Lee-Whiting's design, which is long and has one radius."
  braunbek       | "Four coils, two sizes" | "Braunbek's design, with smaller coils at the ends."
}

pub fn Family.rings(self) -> List<Ring> {
  match self {
    :helmholtz => [ring(1.0, 0.5, 1.0)]
    :barker => [ring(1.0, 0.7601, 1.0), ring(1.0, 0.0, 0.5315)]
    :lee_whiting => [ring(1.0, 0.9408, 1.0), ring(1.0, 0.2432, 0.4424)]
    :braunbek => [ring(1.0, 0.2780, 1.0), ring(0.7639, 0.8457, 1.0)]
  }
}

fn ring(radius: F64, position: F64, turns: F64) -> Ring { Ring { radius, position, turns } }
