fn values_of(low: Int, high: Int) -> Set<Int> {
  field = Field { name: "n", low, high }
  var rng = random.new(1), value = simplest_value(field), values = Set<Int>()
  for _ in 0..20_000 {
    value = mutated(field, value, edit rng)
    values.add(value)
  }

  values
}

test "a narrow range is covered, and never left" {
  expect values_of(-3, 40) == Set.of(List.filled_by(44, i => i - 3))
  expect values_of(7, 7) == Set.of([7])
  expect values_of(0, 0) == Set.of([0])
}

test "the widest range gets its edges, and the values around powers of two" {
  values = values_of(Int.min_value(), Int.max_value())
  expect values.has(
    each(Int.min_value(), Int.min_value() + 1, -1, 0, 255, 256, 65_537, 1 << 32, Int.max_value())
  )
}

test "a value is in range, whatever came before it" (a: Int, b: Int, earlier: Int, seed: Int) {
  field = Field { name: "n", low: min(a, b), high: max(a, b) }
  var rng = random.new(seed)
  for _ in 0..20 {
    expect field.low <= mutated(field, earlier, edit rng) <= field.high
  }
}
