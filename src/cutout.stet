// Draws the pointer as a flat shape, to cut out and fold.
import vectors { vec2 }
import ./dial { Dial }
import ./svg { Block, Pen, ink, stone }

// Each wing has a tab that's half of the base. Folded inward, the tabs meet edge to edge, which
// holds the wings at a right angle.
pub fn draw(dial: Dial) -> Block {
  height = F64(dial.pointer.height)
  wing = dial.base.wing() * height
  tip = vec2(wing, 0.0)
  (left, foot, right) = (vec2(0.0, height), vec2(wing, height), vec2(2.0 * wing, height))
  tab = vec2(wing / 2.0, wing / 2.0)

  cut = Pen { color: ink, width: height / 150.0 }
  fold = Pen { ..cut, is_dashed: true }
  outline = svg.polygon([tip, right, foot + tab, foot, left + tab, left], stone, cut)
  drawing =
    svg.group("cutout", [outline, svg.line([tip, foot], fold), svg.line([left, right], fold)])
  Block { width: 2.0 * wing, height: height + tab.y, drawing }
}
