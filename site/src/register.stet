// The list of flats, read a line at a time.
import ./flat { Flat }
import ./flat_line { read_flat }
import ./line { Line }
import ./reader { Mark, Reader, is_remark }

// A line that's accepted has its flat's position in the register's `flats`.
pub type FlatLine = Line<Size>

// After a key, the page compares this with the last one, up to the first difference. That's in the
// lines, so they come first.
pub type Register {
  pub readonly lines: List<FlatLine> = [],
  pub readonly flats: List<Flat> = [],
  pub readonly line_of_name: Map<Text, Int> = Map(),
}
  // No flat is listed twice.
  claim every later, flat in @flats {
    every earlier in 0..later { @flats[earlier].name != flat.name }
  }
  // Each flat comes from just one line, and they're in the same order.
  claim @lines.filter_map(line => position_on(line)) == range_list(0, @flats.size)
  // The index has just the listed flats.
  claim @line_of_name.keys() == @flats.map(flat => flat.name)

spec fn position_on(line: FlatLine) -> Int? {
  if line.outcome is :accepted(position) { position } else { none }
}

// The flat that a line describes, if it can be read. It's for claims, which can't edit `marks`.
fn flat_in(text: Str) -> Flat? {
  var marks = List<Mark>()
  read_flat(text, edit marks) catch _ { return none }
}

// A line lists the flat that it describes. It's flagged only if it can't be read, or if an earlier
// line has listed that flat.
spec fn Register.accounts_for(self, line: FlatLine) -> Bool {
  flat = flat_in(line.text) else return line.outcome is :flagged(_)
  match line.outcome {
    :accepted(position) => position < @flats.size
      and identical(@flats[position], flat)
      and @line_of_name.get(flat.name) == line.number
    :flagged(_) => @line_of_name.get(flat.name) is some(earlier) and earlier < line.number
  }
}

pub fn read_register(texts: [Text]) -> Register {
  // Each line is there once, unless it's a remark.
  claim result.lines.map(line => line.number)
    == range_list(0, texts.size).filter(number => not is_remark(texts[number]))
  claim every line in result.lines {
    texts.get(line.number) == line.text and result.accounts_for(line)
  }

  var register = Register {}
  for number, text in texts {
    invariant every _, earlier in register.line_of_name { earlier < number }

    if not is_remark(text) { register.enter(number, text) }
  }

  register
}

fn Register.enter(edit self, number: Int, text: Str) {
  var marks = List<Mark>()
  flat = read_new_flat(text, @line_of_name, edit marks) catch problem {
    @lines.push(Line { number, text, marks, outcome: :flagged(problem) })
    return
  }

  @line_of_name[flat.name] = number
  @lines.push(Line { number, text, marks, outcome: :accepted(@flats.size) })
  @flats.push(flat)
}

// A flat that was listed twice would be billed twice.
fn read_new_flat(text: Str, line_of_name: Map<Text, Int>, edit marks: List<Mark>) -> Flat {
  proved require marks.is_empty()
  claim succeeds == (flat_in(text) is some(flat) and not line_of_name.has(flat.name))
  claim if succeeds { identical(flat_in(text), some(result)) }

  flat = read_flat(text, edit marks)
  if line_of_name.get(flat.name) is some(earlier) {
    fail Reader(text).problem("Flat {flat.name} is already listed, on line {earlier + 1}.")
  }

  flat
}

pub fn Register.line(self, number: Int) -> FlatLine? {
  @lines.first_where(line => line.number == number)
}
