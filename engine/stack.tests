type Call = push(u8) | take_newest | take_oldest

test "a stack agrees with a plain list" (calls: List<Call>) {
  var stack = Stack<u8>.new(), model = List<u8>()
  for call in calls {
    match call {
      :push(item) => {
        stack.push(item)
        model.push(item)
      }
      :take_newest => expect stack.take_newest() == model.pop()
      :take_oldest => {
        expect stack.take_oldest() == model.first()
        if not model.is_empty() { model.remove(0) }
      }
    }
  }

  for item in reverse model { expect stack.take_newest() == item }
  expect stack.take_newest() is none and stack.take_oldest() is none
}
