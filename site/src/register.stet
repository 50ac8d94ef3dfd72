// The list of flats, read a line at a time.
import ./flat { Flat }
import ./flat_line { read_flat }
import ./reader { Mark, Problem, Reader, is_remark }

// A flat's position is its place in the register's `flats`.
pub type Listing = listed(position: Size) | flagged(Problem)

// Lines count from 0.
pub data Entry { key line: Int, marks: List<Mark>, outcome: Listing }

pub type Register {
  pub readonly flats: List<Flat> = [],
  pub readonly entries: List<Entry> = [],
  pub readonly line_of_name: Map<Text, Int> = Map(),
}
  // No flat is listed twice.
  claim every later, flat in @flats {
    every earlier in 0..later { @flats[earlier].name != flat.name }
  }
  // Each flat comes from just one entry, and they're in the same order.
  claim @entries.filter_map(entry => entry.position()) == range_list(0, @flats.size)
  // The index has just the listed flats.
  claim @line_of_name.keys() == @flats.map(flat => flat.name)

spec fn Entry.position(self) -> Int? {
  if @outcome is :listed(position) { position } else { none }
}

// The flat that a line describes, if it can be read. It's for claims, which can't edit `marks`.
fn flat_in(text: Str) -> Flat? {
  var marks = List<Mark>()
  read_flat(text, edit marks) catch _ { return none }
}

// A line lists the flat that it describes. It's flagged only if it can't be read, or if an earlier
// line has listed that flat.
spec fn Register.accounts_for(self, text: Str, entry: Entry) -> Bool {
  flat = flat_in(text) else return entry.outcome is :flagged(_)
  match entry.outcome {
    :listed(position) => position < @flats.size
      and identical(@flats[position], flat)
      and @line_of_name.get(flat.name) == entry.line
    :flagged(_) => @line_of_name.get(flat.name) is some(earlier) and earlier < entry.line
  }
}

pub fn read_register(lines: [Text]) -> Register {
  // Each line has one entry, unless it's a remark.
  claim result.entries.map(entry => entry.line)
    == range_list(0, lines.size).filter(line => not is_remark(lines[line]))
  claim every entry in result.entries {
    lines.get(entry.line) is some(text) and result.accounts_for(text, entry)
  }

  var register = Register {}
  for line, text in lines {
    invariant every _, earlier in register.line_of_name { earlier < line }

    if not is_remark(text) { register.enter(line, text) }
  }

  register
}

fn Register.enter(edit self, line: Int, text: Str) {
  var marks = List<Mark>()
  flat = read_new_flat(text, @line_of_name, edit marks) catch problem {
    @entries.push(Entry { line, marks, outcome: :flagged(problem) })
    return
  }

  @line_of_name[flat.name] = line
  @entries.push(Entry { line, marks, outcome: :listed(@flats.size) })
  @flats.push(flat)
}

// A flat that was listed twice would be billed twice.
fn read_new_flat(text: Str, line_of_name: Map<Text, Int>, edit marks: List<Mark>) -> Flat {
  proved require marks.is_empty()
  claim succeeds == (flat_in(text) is some(flat) and not line_of_name.has(flat.name))
  claim if succeeds { identical(flat_in(text), some(result)) }

  flat = read_flat(text, edit marks)
  if line_of_name.get(flat.name) is some(earlier) {
    fail Reader(text).problem("Flat {flat.name} is already listed, on line {earlier + 1}.")
  }

  flat
}

pub fn Register.flagged_count(self) -> Int { @entries.count(entry => entry.outcome is :flagged(_)) }

pub fn Register.entry_on(self, line: Int) -> Entry? {
  @entries.first_where(entry => entry.line == line)
}
