test "the source is edited like a List" {
  var birds = LiveList<Text>.new()
  birds.push("gull")
  birds.push("tern")
  birds.insert(1, "hawk")
  birds.update(0, "wren")
  expect birds.items() == ["wren", "hawk", "tern"]
  expect birds.remove(1) == "hawk"
  expect birds.size() == 2 and birds.get(1) == "tern"
  expect birds.get(-1) is none and birds.get(2) is none
}
