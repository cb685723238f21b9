// The fields that the panels are made of.
import widgets/toasts
import ../rules/experiment { Celsius, Fine, Limit, Millitesla, Percent, Rating }
import ../rules/lengths { Allowance, Distance, Length, Meters, Mm, Position }
import ../rules/spools { Stock }

// How to read one kind of number, and what to say to an entry that isn't one.
pub data Quantity<T> { unit: Text, read: fn(Str) -> T?, expected: Text }

pub const position = Quantity { unit: "mm", read: read_position, expected: "from -2000 to 2000" }
pub const length = Quantity { unit: "mm", read: read_length, expected: "from 0.1 to 2000" }
pub const distance = Quantity { unit: "mm", read: read_distance, expected: "from 0 to 2000" }
pub const allowance = Quantity { unit: "mm", read: read_allowance, expected: "from 0 to 20" }
pub const field = Quantity { unit: "mT", read: read_field, expected: "from 0.0001 to 2000" }
pub const percent = Quantity { unit: "%", read: read_percent, expected: "from 0.01 to 20" }
pub const stock = Quantity { unit: "m", read: read_stock, expected: "from 0.1 to 100000" }

pub const background = Quantity {
  unit: "mT",
  read: read_fine,
  expected: "a number that's weaker than the field",
}

pub const celsius = Quantity {
  unit: "°C",
  read: read_celsius,
  expected: "a whole number from 25 to 200",
}

pub fn limit(unit: Str) -> Quantity<Limit> {
  Quantity { unit, read: read_limit, expected: "from 0.01 to 100000" }
}

pub fn turns(capacity: Int) -> Quantity<Int> {
  Quantity { unit: "of {capacity}", read: read_whole, expected: "a whole number" }
}

fn read_position(text: Str) -> Position? { Position.of(try read_decimal<Mm>(text)) }
fn read_length(text: Str) -> Length? { Length.of(try read_decimal<Mm>(text)) }
fn read_distance(text: Str) -> Distance? { Distance.of(try read_decimal<Mm>(text)) }
fn read_allowance(text: Str) -> Allowance? { Allowance.of(try read_decimal<Mm>(text)) }
fn read_field(text: Str) -> Millitesla? { Millitesla.of(try read_decimal<Fine>(text)) }
fn read_fine(text: Str) -> Fine? { read_decimal<Fine>(text) }
fn read_percent(text: Str) -> Percent? { Percent.of(try read_decimal<Fine>(text)) }
fn read_stock(text: Str) -> Stock? { Stock.of(try read_decimal<Meters>(text)) }
fn read_limit(text: Str) -> Limit? { Limit.of(try read_decimal<Rating>(text)) }
fn read_celsius(text: Str) -> Celsius? { Celsius.of(try text.to_int()) }
fn read_whole(text: Str) -> Int? { text.to_int() }

// This is the nearest number that can be kept.
fn read_decimal<D: Decimal>(text: Str) -> D? { D.from_float(try text.to_float(), :half_up) }

fn without_end_zeros(number: Str) -> Text {
  if not number.has('.') { return number }
  var digits: Text = number
  while digits.ends_with("0") { digits.truncate(digits.size - 1) }

  digits.strip_suffix(".") else digits
}

expect ["50.0", "0.0100", "100"].map(it => without_end_zeros(it)) == ["50", "0.01", "100"]

// An entry that's turned down gives way to the number that was there. One with too many decimal
// places is turned down unless `may_round` is set, since a rounded limit or size could pass a
// layout that the real one wouldn't.
pub view NumberField<T: Shown + Equal + Copy + Owned>(
  label: Str,
  kind: Quantity<T>,
  number: T,
  on.set: T,
  hint: Str = "",
  may_round: Bool = false,
) {
  fn submit(text: Str) {
    entered = kind.read(text.trim()) else {
      toasts.show("{label} has to be {kind.expected}.", kind: :warning)
      return
    }

    if may_round or "{entered}".to_float() == text.trim().to_float() {
      on.set(entered)
    } else {
      places = ("{entered}".cut('.').1?.size else 0).with_noun("decimal place")
      toasts.show("{label} takes up to {places}, so round it to the safe side.", kind: :warning)
    }
  }

  <label>
    {label}
    <span class="input">
      <input aria-label={label} value={without_end_zeros("{number}")} on.change={submit(value)}/>
      <span>{kind.unit}</span>
    </span>
    if not hint.is_empty() { <small>{hint}</small> }
  </label>
}

// The next card's button slides into this one's place, so the rest of a double click is ignored.
pub view RemoveButton(on.remove) {
  <button class="small ghost end" on.click={if event.click_count <= 1 { on.remove() }}>
    "Remove"
  </button>
}
