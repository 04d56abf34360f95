// A stack that can also give up its oldest item. Each call takes constant time (amortized).
//
// A Deque could do the same job, but its ring makes a fork half as slow again as a List does. So
// items are pushed on a List, and move to a Deque only when the oldest is wanted.

pub type Stack<T: Owned> { older: Deque<T>, newer: List<T> }

pub fn Stack.new() -> Stack<T> {
  claim result.items().size == 0

  Stack { older: Deque(), newer: [] }
}

pub inline fn Stack.size(self) -> Int {
  claim result == @items().size

  @older.size + @newer.size
}

pub inline fn Stack.push(edit self, take item: T) {
  claim identical(@items(), (old self).items() + [old item])

  @newer.push(item)
}

pub inline fn Stack.take_newest(edit self) -> T? {
  spec before = (old self).items()

  claim identical(before, if result is some(item) { @items() + [item] } else { @items() })
  claim (result is none) == (before.size == 0)

  @newer.pop() else @older.pop_back()
}

pub fn Stack.take_oldest(edit self) -> T? {
  spec before = (old self).items()

  claim identical(before, if result is some(item) { [item] + @items() } else { @items() })
  claim (result is none) == (before.size == 0)

  if @older.is_empty() { @older = Deque.of(@newer.take()) }
  @older.pop_front()
}

// All of the items, oldest first.
pub spec fn Stack.items(self) -> [T] { @older.items() + @newer }
