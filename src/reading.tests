// Reads what the command prints as the collector would, for tests that check it cell by cell.

pub type Row = List<Text>

// Blank lines part the sections, and two or more spaces part the cells.
pub fn sections(output: Str) -> List<List<Row>> {
  output.split_text("\n\n").map(section => section.lines().map(line => cells(line)))
}

fn cells(line: Str) -> Row {
  line.split_text("  ").filter(cell => not cell.is_blank()).map(cell => "{cell.trim()}")
}

// The number in a cell such as "34.4 °C", which has to end with this unit.
pub fn number(cell: Str, unit: Str = "") -> F64 {
  cell.strip_suffix(unit)?.to_float() else panic("\"{cell}\" isn't a number in \"{unit}\"")
}

// Whether the cell gives this value, rounded to the nearest `step`.
pub fn shows(cell: Str, value: F64, step: F64, unit: Str = "") -> Bool {
  number(cell, unit).is_near(value, 0.501 * step)
}

// Whether the cell gives a leaf's temperature, rounded up by no more than a tenth.
pub fn shows_leaf(cell: Str, celsius: F64) -> Bool {
  celsius <= number(cell, " °C") < celsius + 0.1001
}
