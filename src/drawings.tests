// Reads parts of an SVG back, for the other tests.

// Returns what's in each group of that class, which mustn't have groups of its own.
pub fn groups(drawing: Str, class: Str) -> List<Text> {
  pieces = drawing.split_text("<g class=\"{class}\">").list()
  pieces[1..].map(piece => "{piece.cut_text("</g>").0.trim()}")
}
