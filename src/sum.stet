// Subscripts as their author writes them: sums of counters, such as 2*x + y - 1.

import ./problem { Problem }

// Counters are known by name, so a Sum means the same thing in every nest that has those names.
pub type Sum { internal terms: List<Term>, internal offset: Int }

// A Sum has at most one term for each counter, and none whose factor is 0.
internal data Term { counter: Text, factor: Int }

internal fn Sum.of_counter(name: Str) -> Sum {
  Sum { terms: [Term { counter: name, factor: 1 }], offset: 0 }
}

// A subscript that's the same in every iteration.
pub fn Sum.fixed(value: Int) -> Sum { Sum { terms: [], offset: value } }

pub fn Sum.shift(self, amount: Int) -> Sum fails Problem { @plus(Sum.fixed(amount)) }

pub fn Sum.plus(self, other: Sum) -> Sum fails Problem { @plus_multiple(other, 1) }

pub fn Sum.minus(self, other: Sum) -> Sum fails Problem { @plus_multiple(other, -1) }

pub fn Sum.times(self, factor: Int) -> Sum fails Problem {
  Sum.fixed(0).plus_multiple(self, factor)
}

fn Sum.plus_multiple(self, other: Sum, factor: Int) -> Sum fails Problem {
  var terms = @terms
  for added in other.terms {
    if edit terms.first_where(term => term.counter == added.counter) is some(term) {
      term.factor = multiply_add(added.factor, factor, term.factor)
    } else {
      terms.push(Term { counter: added.counter, factor: multiply_add(added.factor, factor, 0) })
    }
  }

  terms.retain(term => term.factor != 0)
  Sum { terms, offset: multiply_add(other.offset, factor, @offset) }
}

internal fn multiply_add(a: Int, b: Int, addend: Int) -> Int fails Problem {
  Int.of(i128(a) * b + addend) else fail :subscript_overflow
}

pub Sum is Shown {
  fn text(self) -> Text {
    var text = ""
    for term in @terms {
      add_sign(edit text, term.factor)
      magnitude = i128(term.factor).abs()
      text.add(if magnitude == 1 { term.counter } else { "{magnitude}*{term.counter}" })
    }

    if @offset != 0 or @terms.is_empty() {
      add_sign(edit text, @offset)
      text.add("{i128(@offset).abs()}")
    }

    text
  }
}

fn add_sign(edit text: Text, number: Int) {
  if not text.is_empty() {
    text.add(if number < 0 { " - " } else { " + " })
  } else if number < 0 {
    text.add("-")
  }
}
