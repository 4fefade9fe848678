// The few SVG shapes that the sheet is drawn with. Lengths are in millimetres.
import markup
import unicode
import vectors { vec2 }
import ./plate { Point }

pub data Pen { color: Str, width: F64, is_dashed: Bool = false }

pub type Anchor = start | middle | end

pub data Font { size: F64, color: Str = ink, anchor: Anchor = :start }

// A drawing, whose top left corner is at the origin.
pub data Block { width: F64, height: F64, drawing: Html }

pub const ink = "#2b2622"
pub const stone = "#fbf6e9"

// A thousandth of a millimetre is finer than any printer.
pub fn number(value: F64) -> Text { value.to_fixed(3).without_trailing_zeros() }

pub fn as_written(value: F64) -> F64 { number(value).to_float() else panic("a number reads back") }

// The page prints at its true size.
pub fn page(contents: Block, margin: F64) -> Text {
  (w, h) = (number(contents.width + 2.0 * margin), number(contents.height + 2.0 * margin))
  root: Html = """
    <svg xmlns="http://www.w3.org/2000/svg" width="{w}mm" height="{h}mm" viewBox="0 0 {w} {h}"
      font-family="'Times New Roman', 'Liberation Serif', serif">
    <title>Sundial</title>
    <rect width="{w}" height="{h}" fill="white"/>
    {contents.moved(margin, margin)}</svg>

    """
  root.xml()
}

pub fn row(blocks: [Block], gap: F64) -> Block {
  var parts = List<Html>(), left = 0.0, height = 0.0
  for block in blocks {
    parts.push(block.moved(left, 0.0))
    left += block.width + gap
    height = max(height, block.height)
  }

  Block { width: left - gap, height, drawing: Html.join(parts) }
}

pub fn column(blocks: [Block], gap: F64) -> Block {
  var parts = List<Html>(), top = 0.0, width = 0.0
  for block in blocks {
    parts.push(block.moved(0.0, top))
    top += block.height + gap
    width = max(width, block.width)
  }

  Block { width, height: top - gap, drawing: Html.join(parts) }
}

fn Block.moved(self, right: F64, down: F64) -> Html {
  "<g transform=\"translate({number(right)} {number(down)})\">\n{@drawing}</g>\n"
}

pub fn caption(words: Str, font: Font) -> Block {
  drawing = text(words, vec2(0.0, font.size / 2.0), font)
  Block { width: text_width(words, font.size), height: font.size, drawing }
}

// The viewer picks the font, so this is an estimate that errs on the wide side.
pub fn text_width(words: Str, size: F64) -> F64 {
  size * words.char_list().sum(letter => match letter {
    ' ' | 'f' | 'i' | 'j' | 'l' | 'r' | 't' | '(' | ')' | '.' | ',' | ':' => 0.34
    'm' | 'w' | 'M' | 'W' | '&' | '@' | '%' => 0.95
    'a'..='z' | '0'..='9' => 0.51
    else => 0.75 * F64(unicode.char_width(letter))
  })
}

pub fn group(class: Str, parts: [Html]) -> Html { "<g class=\"{class}\">\n{parts}</g>\n" }

pub fn turned(drawing: Html, degrees: F64, about: Point) -> Html {
  "<g transform=\"rotate({number(degrees)} {number(about.x)} {number(about.y)})\">\n{drawing}</g>\n"
}

pub fn line(points: [Point], pen: Pen) -> Html {
  dashes = if pen.is_dashed { number(5.0 * pen.width) } else { "none" }
  """
    <polyline points="{coordinates(points)}" fill="none"
      stroke="{pen.color}" stroke-width="{number(pen.width)}" stroke-dasharray="{dashes}"/>

    """
}

pub fn polygon(corners: [Point], fill: Str, pen: Pen) -> Html {
  """
    <polygon points="{coordinates(corners)}" fill="{fill}"
      stroke="{pen.color}" stroke-width="{number(pen.width)}" stroke-linejoin="round"/>

    """
}

pub fn rectangle(width: F64, height: F64, fill: Str, pen: Pen) -> Html {
  polygon([vec2(0.0, 0.0), vec2(width, 0.0), vec2(width, height), vec2(0.0, height)], fill, pen)
}

pub fn dot(center: Point, radius: F64, color: Str = ink) -> Html {
  (x, y) = (number(center.x), number(center.y))
  "<circle cx=\"{x}\" cy=\"{y}\" r=\"{number(radius)}\" fill=\"{color}\"/>\n"
}

// `at` is halfway up the capitals.
pub fn text(words: Str, at: Point, font: Font) -> Html {
  (x, y) = (number(at.x), number(at.y + 0.34 * font.size))
  """
    <text x="{x}" y="{y}" font-size="{number(font.size)}" fill="{font.color}"
      text-anchor="{font.anchor}">{words}</text>

    """
}

fn coordinates(points: [Point]) -> Text {
  points.map(point => "{number(point.x)},{number(point.y)}").join(" ")
}

expect [number(100.0), number(0.25), number(1.0004)].join(" ") == "100 0.25 1"
