type SmallSet = u8 where it > 0

fn members(set: u8) -> List<StateId> {
  List.filled_by(8, state => u32(state)).filter(state => ((set >> state) & 1) == 1)
}

test "a dead end is found in just the sets that contain one" (added: List<SmallSet>) {
  var dead_ends = DeadEnds.new()
  for set in added { dead_ends.add(members(set)) }
  for bits in 0..256 {
    set = u8(bits)
    contained = added.filter(part => (part & set) == part).map(members)
    if dead_ends.within(members(set)) is some(found) {
      expect contained.has(found)
    } else {
      expect contained.is_empty()
    }
  }
}
