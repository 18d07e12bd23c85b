// The small pictures that the screen and the diary share.
import ./body { Body, food_per_length, full_length }
import ./pool { Patch, max_bed }
import ./side { Side }

pub const screen_width = 79
const star_width = 30
const center_row = full_length
const center_column = 12

// Draws the body. Each length of an arm is two cells, which are # if they hold food and : if not.
pub fn star(body: Body) -> List<Text> {
  var rows = List.filled(2 * full_length + 1, [u8(' '); star_width])
  rows[center_row][center_column] = '('
  rows[center_row][center_column + 1] = ')'
  for side in Side.all {
    arm = body.arm(side)
    for cell in 0..arm.capacity() {
      (down, right) = cell_offset(side, cell / food_per_length + 1, cell % food_per_length)
      rows[center_row + down][center_column + right] = if cell < arm.food { '#' } else { ':' }
    }

    (down, right) = cell_offset(side, full_length, 3)
    rows[center_row + down][center_column + right] = side.name[0]
  }

  rows.map(row => row.utf8_lossy())
}

// Returns the rows down and the columns right from the center, for a cell in one length of an arm.
table cell_offset(side: Side, length: Int, cell: Int) -> (Int, Int) {
  :a | _ | _ => (-length, cell)
  :b | _ | _ => (0, 2 * length + cell)
  :c | _ | _ => (length, length + cell)
  :d | _ | _ => (length, 1 - length - cell)
  :e | _ | _ => (0, 1 - 2 * length - cell)
}

// Draws a bed with a letter for each mussel, in capitals once it's choked.
pub fn bed(patch: Patch?) -> Text {
  some(seen) = patch else return "?".repeat(max_bed)
  mussel = if seen.is_choked() { "M" } else { "m" }
  mussel.repeat(seen.mussels).pad_end(max_bed, '.')
}

// Sets some lines beside a picture of the body.
pub fn beside_star(body: Body, lines: [Text]) -> Text {
  var text = ""
  for index, row in star(body) {
    line = if lines.get(index) is some(beside) { row + beside } else { row }
    text.add("{line.trim_end()}\n")
  }

  text
}

// Breaks each line that's too wide for a terminal at a space, and indents what's carried over.
pub fn wrap(text: Str) -> Text {
  var wrapped = ""
  for line in text.lines() {
    var rest = line, indent = ""
    while indent.size + rest.size > screen_width
        and rest.first_bytes(screen_width - indent.size).find_last(' ') is some(space) {
      wrapped.add("{indent}{rest[..space]}\n")
      rest = rest[space + 1..]
      indent = "    "
    }

    wrapped.add("{indent}{rest}\n")
  }

  wrapped
}
