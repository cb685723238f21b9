// What someone needs to know to wind and mount each coil.
import csv
import fields
import ../figures { rounded }
import ../rules/load { Load }
import ../rules/plan { Named }
import ../rules/winding { Layers }

// Every cell is text, so the table and the download can't disagree.
pub data Line {
  coil: Text,
  position: Text,
  radius: Text,
  channel: Text,
  wire: Text,
  turns: Text,
  layers: Text,
  meters: Text,
  ohms: Text,
  watts: Text,
  grams: Text,
}

pub Line is fields.Fields

// The fields of a Line, in order, with their headings.
pub const headings = [
  ("coil", "Coil"),
  ("position", "Position (mm)"),
  ("radius", "Inner radius (mm)"),
  ("channel", "Width × depth (mm)"),
  ("wire", "Wire"),
  ("turns", "Turns"),
  ("layers", "Layers × turns"),
  ("meters", "Length (m)"),
  ("ohms", "Resistance (Ω)"),
  ("watts", "Heat (W)"),
  ("grams", "Copper (g)"),
]

// The coils from left to right, and then their total. Without a current there's no heat to give.
pub fn build_lines(coils: [Named], amps: F64?) -> List<Line> {
  if coils.is_empty() { return [] }
  in_order = coils.sorted_by(named => named.coil.position)
  in_order.map(named => line_for(named, amps)) + [sum_of("Total", coils, amps)]
}

fn line_for(named: Named, amps: F64?) -> Line {
  (coil, winding) = (named.coil, named.coil.winding)
  Line {
    ..sum_of(if coil.is_reversed { "{named.name} (reversed)" } else { named.name }, [named], amps),
    position: "{coil.position}",
    radius: "{coil.radius}",
    channel: "{winding.channel.width} × {winding.channel.depth}",
    wire: winding.wire.label(),
    layers: describe(winding.layers()),
  }
}

fn sum_of(title: Str, coils: [Named], amps: F64?) -> Line {
  ohms = coils.sum(it => it.coil.ohms())
  Line {
    coil: title,
    position: "",
    radius: "",
    channel: "",
    wire: "",
    turns: "{coils.sum(it => it.coil.winding.turns)}",
    layers: "",
    meters: "{coils.sum(it => it.coil.cut_length())}",
    ohms: rounded(ohms),
    watts: amps.map(current => rounded(Load { amps: current, ohms }.watts())) else "",
    grams: rounded(coils.sum(it => it.coil.grams())),
  }
}

fn describe(layers: Layers) -> Text {
  if layers.full == 0 { return "1 × {layers.left_over}" }
  full = "{layers.full} × {layers.turns_each}"
  if layers.left_over == 0 { full } else { "{full} + {layers.left_over}" }
}

// The mark at the start tells a spreadsheet that the file is UTF-8.
pub fn as_csv(lines: [Line], amps: F64?) -> Text {
  var writer = csv.Writer.for_people(',')
  writer.write_row(headings.map(((_, heading)) => heading) + ["Current (A)"])
  current = amps.map(it => rounded(it, 4)) else ""
  for line in lines {
    Line { coil, position, radius, channel, wire, turns, layers, meters, ohms, watts, grams } = line
    writer.write_row([
      coil,
      position,
      radius,
      channel,
      wire,
      turns,
      layers,
      meters,
      ohms,
      watts,
      grams,
      current,
    ])
  }

  "\u{feff}{writer.take_text()}"
}
