// A call's number picks one of the segments that are left.
type Call = insert_after(u8) | remove(u8)

test "a sequence agrees with a plain list" (calls: List<Call>) {
  var sequence = Sequence.new(), model = [first_segment].list(), seen = Set.of([first_segment])
  for call in calls {
    if model.is_empty() { break }
    match call {
      :insert_after(pick) => {
        at = Int(pick) % model.size
        added = sequence.insert_after(model[at])
        expect not seen.has(added)
        seen.add(added)
        model.insert(at + 1, added)
      }
      :remove(pick) => sequence.remove(model.remove(Int(pick) % model.size))
    }

    for id in seen { expect sequence.has(id) == model.has(id) }
    for at, id in model {
      expect sequence.before(id) == model.get(at - 1) and sequence.after(id) == model.get(at + 1)
    }
  }
}
