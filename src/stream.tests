fn plain(minimum: Rate, maximum: Rate) -> Stream {
  Stream { name: "s", priority: 3, minimum, maximum, weight: 2, hold: 1 }
}

fn layered(layers: Layers) -> Stream {
  Stream { ..plain(layers[0], layers[layers.size - 1]), layers }
}

test "a plain stream's maximum is the lower of its own and its cap" {
  (cap, maximum) = each((10, 10), (89, 89), (90, 90), (91, 90), (max_rate, 90))
  expect plain(10, 90).capped_at(cap) == plain(10, maximum)
}

test "a layered stream loses just the layers above its cap" {
  camera = layered([10, 50, 90])
  expect camera.capped_at(each(10, 49)) == layered([10])
  expect camera.capped_at(each(50, 89)) == layered([10, 50])
  expect camera.capped_at(each(90, max_rate)) == camera
}
