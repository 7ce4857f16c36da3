import vectors { vec2 }

test "a polygon is closed, and its repeated point counts toward the limit" {
  triangle: List<Vector2> = [vec2(0.0, 0.0), vec2(1.0, 0.0), vec2(0.0, 1.0)]
  var fill = Fill.new(each(8, 11))
  fill.add(triangle)
  fill.add(triangle)
  expect fill.add(triangle) fails TooManyPoints { limit } and limit == fill.limit
  expect fill.polygons == List.filled(2, triangle + [triangle[0]])
}
