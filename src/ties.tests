// Draws species that all have the same cover, types each in any way, and checks the rows' order.
import server/scenarios { run_command }
import ./tool { with_tool }

// The words, numbers and signs of a name, in the order that they compare, with ways to type each.
table Piece | is_sign: Bool | typings: List<Text> {
  double    | true          | ["\"", "«", "„"]
  single    | true          | ["'", "´", "\u{2b9}", "\u{ff40}"]
  hyphen    | true          | ["-", "\u{2013}", "\u{ff0d}"]
  ten       | false         | ["10", "１０"]
  two       | false         | ["2", "２"]
  query     | true          | ["?", "？"]
  po        | false         | ["po", "PO"]
  poa       | false         | ["Poa", "Ｐｏａ"]
  zea       | false         | ["zea", "Ｚea"]
  half      | false         | ["½"]
  hybrid    | true          | ["×"]
  sedge     | false         | ["şovar", "Șovar", "s\u{326}ovar"]
  yarrow    | false         | ["šenk", "Šenk"]
  cattail   | false         | ["ガマ", "ｶﾞﾏ"]
}

data TypedPiece { piece: Piece, way: u8, is_spaced: Bool }
type Pieces = List<TypedPiece> where it.size <= 3

// Every name has "Poa" in it, so that it has a letter and many of them start alike.
data Drawn { opening: TypedPiece?, way: u8, rest: Pieces }
type Tie = List<Drawn> where 2 <= it.size <= 30

fn pieces_of(name: Drawn) -> List<TypedPiece> {
  var pieces = List<TypedPiece>()
  if name.opening is some(opening) { pieces.push(opening) }
  pieces + [TypedPiece { piece: :poa, way: name.way, is_spaced: false }] + name.rest
}

fn is_word(piece: Piece) -> Bool { not piece.is_sign and piece is not :ten | :two | :half }

fn needs_space(a: Piece, b: Piece) -> Bool {
  (is_word(a) and is_word(b))
    or (a is :ten | :two and b is :ten | :two)
    or (a == :half and b == :half)
}

fn type_out(pieces: [TypedPiece]) -> Text {
  var text = ""
  for at, typed in pieces {
    if at > 0 and (typed.is_spaced or needs_space(pieces[at - 1].piece, typed.piece)) {
      text.add(" ")
    }

    text.add(typed.piece.typings[Int(typed.way) % typed.piece.typings.size])
  }

  text
}

// A name goes by its words and numbers, and its signs only settle what those leave open.
fn place(pieces: [TypedPiece]) -> (List<Int>, List<Int>) {
  words = pieces.filter(typed => not typed.piece.is_sign)
  (words.map(typed => Int(typed.piece)), pieces.map(typed => Int(typed.piece)))
}

test "tied species stand as in an index, however they're typed" (tie: Tie) with scenarios {
  var names = tie.map(pieces_of), seen = Set<List<Int>>()
  names.retain(name => seen.add(place(name).1))
  input = "layers: g\ntransect A: 1 point\n1 g: {names.map(name => type_out(name)).join(", ")}\n"
  expected = names.sorted_by(name => place(name)).map(name => type_out(name))
  arguments = each("", "--site")
  with_tool(() => {
    rows = run_command(arguments, input: input).stdout.lines()[2..]
    shown = rows.map(row => copy row[1..].trim().cut_text("  ").0)
    expect shown.filter(name => not name.starts_with("(")) == expected
  })
}
