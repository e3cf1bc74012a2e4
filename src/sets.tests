type Number = Int where 0 <= it < 12

test "each number's least is that of all the numbers joined to it" (pairs: List<(Number, Number)>) {
  var sets = Sets.new(12), least = List.filled_by(12, number => Int(number))
  for (a, b) in pairs {
    (low, high) = (min(least[a], least[b]), max(least[a], least[b]))
    least = least.map(label => if label == high { low } else { label })
    expect sets.join(a, b) == low
  }

  for number, label in least { expect sets.least(number) == label }
}
