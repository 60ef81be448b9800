fn shapes_of(components: [List<ShapeId>]) -> Shapes {
  var shapes = Shapes.new()
  for each in components { _ = shapes.add(Shape { components: each, outline: "" }) }
  shapes
}

test "a shared component is listed once, and so is a component's component" {
  shapes = shapes_of([[], [], [0, 0], [1, 2], [2], []])
  expect shapes.with_components([4, 3, 4]) == [0, 1, 2, 3, 4]
  expect shapes.with_components([5, 4]) == [0, 2, 4, 5]
  expect shapes.with_components([]) == []
}

test "components may nest as deep as the font is large" {
  shapes = shapes_of(List.filled_by(65_536, id => if id == 0 { [] } else { [id - 1] }))
  expect shapes.with_components([65_535]).size == 65_536
}
