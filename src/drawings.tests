// Reads parts of an SVG back, for the other tests.
import vectors { Vec2, vec2 }

// Returns what's in each group of that class, which mustn't have groups of its own.
pub fn groups(drawing: Str, class: Str) -> List<Text> {
  pieces = drawing.split_text("<g class=\"{class}\">").list()
  pieces[1..].map(piece => "{piece.cut_text("</g>").0.trim()}")
}

// Returns each text element of a drawing or a group, with what it says.
pub fn texts(drawing: Str) -> List<(Text, Text)> {
  drawing.split_text("</text>")
    .filter(shape => shape.contains("<text "))
    .map(shape => ("{shape}", "{shape.cut_last('>').1 else panic("a text has a tag")}"))
}

pub fn lettering(drawing: Str) -> List<Text> { texts(drawing).map(((_, words)) => words) }

// Returns all the lettering that comes after a heading.
pub fn lettering_after(drawing: Str, heading: Str) -> List<Text> {
  all = lettering(drawing)
  at = all.find_where(words => words == heading) else panic("there's no such heading")
  all[at + 1..]
}

// Returns each numeral, with the number of pieces that its line has if that's more than one.
pub fn numbered_lines(sheet: Str) -> Text {
  numerals = lettering(groups(sheet, "numerals")[0])
  var found = List<Text>()
  for index, line in groups(sheet, "hour") {
    hour = numerals[index]
    found.push(if line.count("<") == 1 { "{hour}" } else { "{hour}×{line.count("<")}" })
  }

  expect numerals.size == found.size
  found.join(" ")
}

// Returns the numerals' font size.
pub fn numeral_size(sheet: Str) -> F64 { measure(groups(sheet, "numerals")[0], "font-size") }

// Returns the foot and the ends of the two wings.
pub fn base_corners(sheet: Str) -> (Vec2<F64>, Vec2<F64>, Vec2<F64>) {
  [foot, left, right] = points(groups(sheet, "base")[0]) else panic("the base is a triangle")
  (foot, left, right)
}

pub fn attribute(shape: Str, name: Str) -> Text {
  rest = shape.cut_text(" {name}=\"").1 else panic("the shape has no such attribute")
  rest.cut('"').0
}

pub fn measure(shape: Str, name: Str) -> F64 { number(attribute(shape, name)) }

pub fn points(shape: Str) -> List<Vec2<F64>> {
  attribute(shape, "points").words().map(pair => {
    [x, y] = pair.split(',').map(number) else panic("a point has two numbers")
    vec2(x, y)
  })
}

fn number(text: Str) -> F64 { text.to_float() else panic("it's not a number") }
