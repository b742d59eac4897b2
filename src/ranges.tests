const size = 12

type Offset = Int where 0 <= it < size
data Step { is_added: Bool, one: Offset, other: Offset }

// The longest runs from start up to end in which every flag has this value.
fn runs(flags: [Bool], value: Bool, start: Size, end: Size) -> List<ByteRange> {
  var found = List<ByteRange>()
  for at in start..end {
    if flags[at] != value { continue }
    if edit found.last() is some(run) and run.end == at {
      run.end += 1
    } else {
      found.push(ByteRange { start: at, end: at + 1 })
    }
  }

  found
}

test "a set agrees with a flag for each byte" (steps: List<Step>) {
  var set = RangeSet.new(), flags = List.filled(size, false)
  for step in steps {
    range = ByteRange { start: min(step.one, step.other), end: max(step.one, step.other) + 1 }
    if step.is_added { set.add(range) } else { set.remove(range) }
    flags[range.start..range.end].fill(step.is_added)
    expect set.list() == runs(flags, true, 0, size)
    expect set.end() == runs(flags, true, 0, size).last()?.end
  }

  for start in 0..=size {
    for end in 0..=size {
      expect set.first_gap(start, end) == runs(flags, false, start, end).first()
      if start < end {
        expect set.within(ByteRange { start, end }) == runs(flags, true, start, end)
      }
    }
  }
}
