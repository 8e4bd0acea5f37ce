// Whether the drawing has any of the dark inside of the mouth, the teeth or the tongue.
fn shows_inside(shape: Shape) -> Bool {
  drawing = mouth(shape).xml()
  ["#6b1d2c", "#fff", "#f0838c"].any(color => drawing.contains(color))
}

test "only closed and resting lips hide the inside of the mouth" {
  expect Shape.all.filter(shape => not shows_inside(shape)) == [:rest, :closed]
}

test "no two shapes have the same drawing" {
  expect Set.of(Shape.all.map(shape => mouth(shape).xml())).size == Shape.all.size
}
