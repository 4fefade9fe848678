// The few SVG shapes that the sheet is drawn with. Lengths are in millimetres.
import markup
import ./plate { Point }

pub data Pen { color: Str, width: F64 }

pub type Anchor = start | middle | end

pub data Font { size: F64, color: Str = ink, anchor: Anchor = :start }

pub const ink = "#2b2622"

// A thousandth of a millimetre is finer than any printer.
pub fn number(value: F64) -> Text { value.to_fixed(3).without_trailing_zeros() }

// The page prints at its true size.
pub fn page(width: F64, height: F64, parts: [Html]) -> Text {
  (w, h) = (number(width), number(height))
  root: Html = """
    <svg xmlns="http://www.w3.org/2000/svg" width="{w}mm" height="{h}mm" viewBox="0 0 {w} {h}"
      font-family="'Times New Roman', 'Liberation Serif', serif">
    <title>Sundial</title>
    <rect width="{w}" height="{h}" fill="white"/>
    {parts}</svg>

    """
  root.xml()
}

pub fn group(class: Str, parts: [Html]) -> Html { "<g class=\"{class}\">\n{parts}</g>\n" }

pub fn line(points: [Point], pen: Pen) -> Html {
  "<polyline points=\"{coordinates(points)}\" fill=\"none\" stroke=\"{pen.color}\" stroke-width=\"{number(pen.width)}\" stroke-linejoin=\"round\"/>\n"
}

pub fn polygon(corners: [Point], fill: Str, pen: Pen) -> Html {
  "<polygon points=\"{coordinates(corners)}\" fill=\"{fill}\" stroke=\"{pen.color}\" stroke-width=\"{number(pen.width)}\" stroke-linejoin=\"round\"/>\n"
}

// `at` is halfway up the capitals.
pub fn text(words: Str, at: Point, font: Font) -> Html {
  baseline = at.y + 0.34 * font.size
  "<text x=\"{number(at.x)}\" y=\"{number(baseline)}\" font-size=\"{number(font.size)}\" fill=\"{font.color}\" text-anchor=\"{font.anchor}\">{words}</text>\n"
}

fn coordinates(points: [Point]) -> Text {
  points.map(point => "{number(point.x)},{number(point.y)}").join(" ")
}

expect [number(100.0), number(0.25), number(1.0004)].join(" ") == "100 0.25 1"
