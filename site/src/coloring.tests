import ./fixtures { small_building }
import ./register { read_register }

fn text_of(lines: [ColoredLine]) -> Text {
  lines.map(line => line.pieces.map(piece => piece.text).join("")).join("\n")
}

test "the margin has each expense's total, or says that it isn't billed" {
  text = "# March\nGate ₹300 per parking space\nLift ₹90 shared among floor 9\n"
  lines = color_expenses(text, Ledger(small_building, lines_of(text)))
  expect lines.map(line => line.note) == ["", "₹1,200.00", "Not billed", ""]
  expect lines.map(line => line.status) == [:remark, :understood, :flagged, :remark]
  expect lines[2].pieces.last() == Piece { text: "floor 9", role: :mistake }
  expect text_of(lines) == text
}

test "the margin has each flat's floor, even after a line that's flagged" {
  text = "A-101, 500 sq ft\nA-101, 600 sq ft\n\nA-301 जोशी, 700 sq ft"
  lines = color_flats(text, read_register(lines_of(text)))
  expect lines.map(line => line.note) == ["1st floor", "Not billed", "", "3rd floor"]
  expect text_of(lines) == text
}
