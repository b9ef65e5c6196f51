fn restored<V: Scalar>(original: V) -> V { V.from_value(original.to_value()) }

type Mixture = List<(Text?, (Int, Bool))>?

test "a value comes back as it was, and equals only itself" (a: Mixture, b: Mixture) {
  expect restored(a) == a
  expect (a.to_value() == b.to_value()) == (a == b)
}

test "numbers and texts keep their order" (a: Int, b: Int, first: Text, second: Text) {
  expect is_less(a.to_value(), b.to_value()) == (a < b)
  expect is_less(first.to_value(), second.to_value()) == (first < second)
}

test "floats keep their order" (a: F64, b: F64) {
  if a.is_nan() or b.is_nan() { return }
  expect restored(a) == a
  expect is_less(a.to_value().comparable(), b.to_value().comparable()) == (a < b)
  expect (a.to_value().comparable() == b.to_value().comparable()) == (a == b)
}

test "the two zeros are equal, and NaN equals itself and comes last" {
  nan = 0.0 / 0.0
  expect (-0.0).to_value().comparable() == F64(0).to_value()
  zeros: List<(F64?, F64)> = [(-0.0, -0.0), (0.0, 0.0)]
  expect zeros.to_value().comparable() == zeros.reversed().to_value().comparable()
  expect nan.to_value() == (-nan).to_value() and restored(nan).is_nan()
  expect is_less(F64.infinity().to_value(), nan.to_value())
}

// One NaN may come back as another.
fn bits(number: F64?) -> u64? {
  present = try number
  if present.is_nan() { u64.max_value() } else { present.bits() }
}

test "a float comes back bit for bit, wherever it is" (drawn: F64, others: List<(F64?, Int)>) {
  number = each(drawn, -drawn, drawn * 0.0)
  expect bits(restored(number)) == bits(number)

  nested = others + [(some(number), 0)]
  expect restored(nested).map(pair => bits(pair.0)) == nested.map(pair => bits(pair.0))
}
