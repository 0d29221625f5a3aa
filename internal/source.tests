test "an item keeps its id while others come and go" {
  var source = Source<Text>.new()
  gull = source.insert(0, "gull")
  tern = source.insert(0, "tern")
  expect source.position_of(gull) == 1
  expect source.remove(tern) == "tern"
  expect source.position_of(gull) == 0 and source.item(gull) == "gull"
}

test "a steady turnover of items needs no more memory" {
  var source = Source<Int>.new()
  for n in 0..1000 { _ = source.remove(source.insert(0, n)) }
  expect source.items.size == 1
}
