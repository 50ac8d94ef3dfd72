// The list of flats, read a line at a time.
import ./flat { Flat }
import ./flat_line { read_flat }
import ./reader { Mark, Problem, Reader, is_remark }

// A flat's position is its place in the register's `flats`.
pub type Listing = listed(position: Size) | flagged(Problem)

// Lines count from 0.
pub data Entry { key line: Int, marks: List<Mark>, outcome: Listing }

pub data Register {
  flats: List<Flat> = [],
  entries: List<Entry> = [],
  line_of_name: Map<Text, Int> = Map(),
}

pub fn read_register(lines: [Text]) -> Register {
  var register = Register {}
  for line, text in lines {
    if is_remark(text) { continue }
    var marks = List<Mark>()
    flat = read_new_flat(text, register.line_of_name, edit marks) catch problem {
      register.entries.push(Entry { line, marks, outcome: :flagged(problem) })
      continue
    }

    register.line_of_name[flat.name] = line
    register.entries.push(Entry { line, marks, outcome: :listed(register.flats.size) })
    register.flats.push(flat)
  }

  register
}

// A flat that was listed twice would be billed twice.
fn read_new_flat(text: Str, line_of_name: Map<Text, Int>, edit marks: List<Mark>) -> Flat {
  flat = read_flat(text, edit marks)
  if line_of_name.get(flat.name) is some(earlier) {
    fail Reader(text).problem("Flat {flat.name} is already listed, on line {earlier + 1}.")
  }

  flat
}

pub fn Register.flagged_count(self) -> Int { @entries.count(entry => entry.outcome is :flagged(_)) }

pub fn Register.entry_on(self, line: Int) -> Entry? {
  @entries.first_where(entry => entry.line == line)
}
