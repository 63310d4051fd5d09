// Decides whether two outputs are the same.

// `offset` is where they first differ, which may be the end of the shorter one.
pub type Comparison = identical | different(offset: Size)

pub fn outputs(first: [u8], second: [u8]) -> Comparison {
  claim (result is :identical)
    == (first.size == second.size and every at in 0..first.size { first[at] == second[at] })
  claim if result is :different(offset) {
    first[..offset] == second[..offset] and first.get(offset) != second.get(offset)
  }

  shared = min(first.size, second.size)
  for at in 0..shared {
    if first[at] != second[at] { return :different(at) }
  }

  if first.size == second.size { :identical } else { :different(shared) }
}

expect outputs("", "") == :identical and outputs("a\n", "a\n") == :identical
expect outputs("a\n", each("a \n", "a\r\n", "a")) == :different(1)
expect outputs("", "\n") == :different(0)
