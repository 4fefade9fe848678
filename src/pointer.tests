const any_size = Sizes { shortest: 1, tallest: max_millimetres }
const field = Field { width: 300_000_000, height: 200_000_000 }

// Two heights to the left of the foot, one to its right and one below it.
const marks: List<Offset> = [Offset { x: -2_000_000, y: 0 }, Offset { x: 1_000_000, y: -1_000_000 }]

test "marks that just reach the field's edges are on it" {
  expect tallest(marks, marks, field, any_size)
    == Pointer { height: 100, foot_x: 200_000_000, foot_y: 150_000_000 }
  expect tallest(marks, marks, Field { ..field, width: 299_999_999 }, any_size)?.height == 99
}

test "the height stays within the allowed sizes" {
  expect tallest(marks, marks, field, Sizes { shortest: 5, tallest: 40 })?.height == 40
  expect tallest(marks, marks, field, Sizes { shortest: 100, tallest: 100 })?.height == 100
  expect tallest(marks, marks, field, Sizes { shortest: 101, tallest: 200 }) is none
}

test "the foot is on the field, even when every mark is far from it" {
  far = [Offset { x: 0, y: -4_000_000 }]
  expect tallest(far, far, field, any_size)
    == Pointer { height: 50, foot_x: 150_000_000, foot_y: 200_000_000 }
}

test "spare room goes to the scene, but never at a mark's expense" {
  scene = [Offset { x: 9_000_000, y: -9_000_000 }]
  expect tallest(marks, scene, field, any_size)
    == Pointer { height: 100, foot_x: 200_000_000, foot_y: 200_000_000 }
}
