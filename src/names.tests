test "names of any size come back as they were added" (added: List<List<u8>>) {
  var names = Names(0)
  for name in added { names.add(name) }
  expect names.count() == added.size
  for at, name in added { expect names.get(at) == name }
}

test "a name's hash doesn't depend on where it's kept" {
  name = each("1A01", "1234567", "12345678", "The-Night-Mail")
  var alone = Names(0), later = Names(0)
  alone.add(name)
  later.add("The-Cornish-Riviera")
  later.add(name)
  expect alone.hash(0) == later.hash(1)
}
