test "sums and products obey the laws of a field" {
  (prime, exponent) = each((2, 1), (2, 2), (2, 5), (3, 1), (3, 3), (5, 2), (7, 2), (13, 1))
  field = Field.new(prime, exponent)
  all = List.filled_by(field.size, i => i)
  for a in all {
    expect field.sum(a, 0) == a and field.product(a, 1) == a
    expect all.map(b => field.sum(a, b)).sorted() == all
    expect a == 0 or all.map(b => field.product(a, b)).sorted() == all
    for b in all {
      expect field.sum(a, b) == field.sum(b, a) and field.product(a, b) == field.product(b, a)
      for c in all {
        expect field.sum(field.sum(a, b), c) == field.sum(a, field.sum(b, c))
        expect field.product(field.product(a, b), c) == field.product(a, field.product(b, c))
        expect field.product(a, field.sum(b, c))
          == field.sum(field.product(a, b), field.product(a, c))
      }
    }
  }
}
