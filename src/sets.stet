// Union-find. The one in `graph` panics on a number of more than 32 bits, which a zone's may be.

// Sets of the numbers below some count. Each points to a smaller one in its set, or else to itself.
pub type Sets { pub readonly towards: List<Size> }
  claim every number, next in @towards { next <= number }

// Each number is in a set of its own.
pub fn Sets.new(count: Size) -> Sets {
  claim result.towards.size == count

  Sets { towards: List.filled_by(count, number => Size(number)) }
}

// The least number in this one's set. It shortens the way for next time.
pub fn Sets.least(edit self, start: Size) -> Size {
  proved require start < @towards.size
  claim result <= start and @towards.size == old @towards.size
  claim never panics
  claim terminates

  var number = start
  while @towards[number] != number {
    decreases number

    @towards[number] = @towards[@towards[number]]
    number = @towards[number]
  }

  number
}

// Merges two numbers' sets, and returns the least number in them.
pub fn Sets.join(edit self, a: Size, b: Size) -> Size {
  proved require a < @towards.size, b < @towards.size
  claim result <= min(a, b) and @towards.size == old @towards.size
  claim never panics
  claim terminates

  first = @least(a)
  second = @least(b)
  @towards[max(first, second)] = min(first, second)
  min(first, second)
}
