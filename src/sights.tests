test "each picture is balanced about its foot, and stands on it" {
  picture = draw(each(Sight.all))
  var xs = List<Int>(), ys = List<Int>()
  for shape in picture.shapes {
    match shape {
      :polygon(_, points) => {
        xs.extend(points.map(it => it.x))
        ys.extend(points.map(it => it.y))
      }
      :oval(_, it) => xs.extend([it.x - it.half_width, it.x + it.half_width])
    }
  }

  expect xs.min() == -picture.reach and xs.max() == picture.reach
  expect ys.min() == 0 and picture.height >= 70
}

test "no two sights have the same picture" {
  (one, other) = (each(Sight.all), each(Sight.all))
  expect (draw(one) == draw(other)) == (one == other)
}
