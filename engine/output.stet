// Accumulators, as `split` sees them.

// What a run can accumulate. Adding items to `empty()` and appending that has to be the same as
// adding them directly.
pub trait Accumulator: Owned {
  type Item

  // One with the same settings as this, and none of its contents.
  empty(self) -> Self uses nothing
    claim result.proof_units().size == 0

  add(edit self, take item: Self.Item) uses nothing

  append(edit self, take later: Self) uses nothing
    claim identical(@proof_units(), (old self).proof_units() + later.proof_units())

  // Whether `append` only copies the later items to the end, and combines nothing. If so, a moved
  // branch's piece is held back until it can be appended to the first, and so is copied just once.
  only_concatenates() -> Bool uses nothing { false }

  // What proofs see in it, such as a List's items or a Text's bytes. By default they see nothing.
  type ProofUnit = ()
  spec proof_units(self) -> [Self.ProofUnit] { [] }

  // Any empty one, for proofs to try `split` on. Without it, plain recursion's ending is unknown.
  spec proof_empty() -> Self? { none }
}

pub List<T: Owned> is Accumulator {
  Item = T
  ProofUnit = T
  spec fn proof_units(self) -> [T] { self }
  spec fn proof_empty() -> List<T>? { List<T>() }
  fn empty(self) -> List<T> { [] }

  inline fn add(edit self, take item: T) {
    claim identical(self, old self + [item])

    @push(item)
  }

  fn append(edit self, take later: List<T>) { @append(later) }
  fn only_concatenates() -> Bool { true }
}

pub Text is Accumulator {
  Item = Str
  ProofUnit = u8
  spec fn proof_units(self) -> [u8] { @bytes }
  spec fn proof_empty() -> Text? { Text("") }
  fn empty(self) -> Text { "" }

  inline fn add(edit self, take item: Str) {
    claim self == old self + item

    @add(item)
  }

  fn append(edit self, take later: Text) { @add(later) }
  fn only_concatenates() -> Bool { true }
}

// The accumulator of a run that has none.
pub data Discarded {}

pub Discarded is Accumulator {
  Item = ()
  spec fn proof_empty() -> Discarded? { Discarded {} }
  fn empty(self) -> Discarded { Discarded {} }
  fn add(edit self, take _item: ()) {}
  fn append(edit self, take _later: Discarded) {}
}

// The end of an accumulator. It can be added to but never read or copied, since how much of the
// whole it holds depends on which branches have moved.
pub unique type Output<A: Accumulator> { gathered: A }

pub inline fn Output.add(edit self, take item: A.Item) { @gathered.add(item) }

internal spec fn Output.empty() -> Output<A>? { Output { gathered: try A.proof_empty() } }

internal spec fn Output.units(self) -> [A.ProofUnit] { @gathered.proof_units() }

internal fn Output.new(take gathered: A) -> Output<A> { Output { gathered } }

internal fn Output.into_gathered(take self) -> A { @gathered }
