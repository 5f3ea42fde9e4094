// The finite field whose size is a power of a prime. Its elements are numbered: 0 and 1 are
// themselves, and each later one is the one before it times a generator. So a product or a sum
// takes the same few operations, whatever the size.

pub type Field { pub readonly size: Int, plus_one: List<Int> }

pub fn Field.new(prime: Int, exponent: Int) -> Field {
  size = prime.pow(exponent)
  powers = powers_of_generator(prime, size)
  var elements = List.filled(size, 0)
  for i, polynomial in powers { elements[polynomial] = i + 1 }

  // Adding 1 to a polynomial changes only its last digit.
  plus_one = ([0] + powers).map(each => elements[each - each % prime + (each + 1) % prime])
  Field { size, plus_one }
}

pub fn Field.product(self, a: Int, b: Int) -> Int {
  if a == 0 or b == 0 { return 0 }
  if a + b <= @size { a + b - 1 } else { a + b - @size }
}

pub fn Field.sum(self, a: Int, b: Int) -> Int {
  if a == 0 or b == 0 { return a + b }

  // a + b is a(b/a + 1).
  @product(min(a, b), @plus_one[(a - b).abs() + 1])
}

// Returns the powers of x, under a rule for x^exponent that makes them all of the nonzero
// polynomials. A polynomial is written as the number whose digits in base `prime` are its
// coefficients.
fn powers_of_generator(prime: Int, size: Int) -> List<Int> {
  for rule in 1..size {
    var powers: List<Int> = [1]
    while powers.size < size {
      next = times_x(powers[powers.size - 1], rule, prime, size)
      if next == 1 { break }
      powers.push(next)
    }

    if powers.size == size - 1 { return powers }
  }

  panic("every finite field has a generator")
}

fn times_x(polynomial: Int, rule: Int, prime: Int, size: Int) -> Int {
  shifted = polynomial * prime
  carry = shifted / size
  var reduced = 0, place = 1
  while place < size {
    reduced += (shifted / place + carry * (rule / place)) % prime * place
    place *= prime
  }

  reduced
}
