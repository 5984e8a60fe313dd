// A plan as short text, for links, storage and tests.
//
// Its rows go from the top, with dashes between them. A cell is its tile's letter, or x if it's
// empty, as in "ABx-BAx".
import ./plan { Plan }
import ./shape { Length, Shape }

table letter(cell: Int?) -> Char {
  none    => 'x'
  some(0) => 'A'
  some(1) => 'B'
  some(2) => 'C'
  some(3) => 'D'
  some(4) => 'E'
  some(5) => 'F'
  some(6) => 'G'
  some(7) => 'H'
  else    => panic("no tile has that position")
}

pub fn write(plan: Plan) -> Text {
  proved require plan.is_within(8)
  spec lines = result.bytes.parts('-')
  claim never panics
  claim lines.size == plan.shape.height and every y, line in lines { spells_row(line, plan, y) }

  width = plan.shape.width
  var rows = List<Text>()
  for y in 0..plan.shape.height { rows.push(write_row(plan.cells[y * width..(y + 1) * width])) }

  rows.join("-")
}

spec fn spells_row(line: [u8], plan: Plan, y: Int) -> Bool {
  line.size == plan.shape.width and every x, byte in line {
    is_cell(byte) and read_cell(byte) == plan.cells[y * plan.shape.width + x]
  }
}

fn write_row(cells: [Int?]) -> Text {
  proved require every cell in cells {
    if cell is some(index) { 0 <= index < 8 }
  }

  claim result.size == cells.size
  claim every x, byte in result.bytes { is_cell(byte) and read_cell(byte) == cells[x] }

  var row = ""
  for cell in cells { row.push_char(letter(cell)) }
  row
}

pub fn read(code: Str) -> Plan? {
  rows = code.bytes.split('-').list()
  shape = Shape { width: try Length.of(rows[0].size), height: try Length.of(rows.size) }
  if rows.any(row => row.size != shape.width or not row.all(is_cell)) { return none }
  Plan(
    shape,
    List.filled_by(shape.area(), at => read_cell(rows[at / shape.width][at % shape.width])),
  )
}

fn is_cell(byte: u8) -> Bool { byte is 'A'..='H' | 'x' }

fn read_cell(byte: u8) -> Int? {
  if byte == 'x' { none } else { Int(byte) - 'A' }
}

pub proof fn reads_back(plan: Plan) {
  require plan.is_within(8)
  claim read(write(plan)) == plan
}
