// One name begins with the other, which doesn't make them overlap.
type Name = a | ab

test "a region overlaps the branches above, at and below its members" (
  members: List<List<Name>>,
  probe: List<Name>,
) {
  var region = Region.new()
  for member in members { region.add(member.map(name => "{name.name}")) }

  expected = members.any(member => member.starts_with(probe) or probe.starts_with(member))
  expect region.overlaps(probe.map(name => "{name.name}")) == expected
}
