// Helpers that tests share: exact least squares by the normal equations, and polynomials.
import big { Integer }

pub fn whole(number: F64) -> Integer {
  Integer.from_float(number) else panic("the number is finite")
}

pub fn ratio(top: Integer, bottom: Integer) -> F64 {
  top.divide_to_float(bottom) else panic("the ratio fits in an F64")
}

pub fn total(numbers: [Integer]) -> Integer {
  var sum = Integer.from_int(0)
  for number in numbers { sum = sum.add(number) }
  sum
}

pub fn dot(a: [Integer], b: [Integer]) -> Integer {
  total(List.filled_by(a.size, i => a[i].mul(b[i])))
}

// The coefficient of the kth power is the readings times weights[k], over the denominator.
pub data Filter { weights: List<List<Integer>>, denominator: Integer }

// This is Bareiss's form of Gauss-Jordan elimination, whose divisions leave no remainder.
pub fn exact_filter(powers: [List<Integer>]) -> Filter {
  var rows = powers.map(row => powers.map(other => dot(row, other)) + row)
  var denominator = Integer.from_int(1)
  for k in 0..rows.size {
    pivot = copy rows[k]
    for i, edit row in rows {
      if i == k { continue }
      row = List.filled_by(row.size, j => {
        crossed = row[j].mul(pivot[k]).sub(row[k].mul(pivot[j]))
        (crossed.div_rem_floor(denominator) else panic("there are enough distinct times")).quotient
      })
    }

    denominator = pivot[k]
  }

  Filter { weights: rows.map(row => copy row[powers.size..]), denominator }
}

pub fn powers_of(offsets: [Integer], term_count: Size) -> List<List<Integer>> {
  List.filled_by(term_count, k => offsets.map(offset => offset.pow(k)))
}

pub fn evaluate(coefficients: [F64], time: F64) -> F64 {
  var sum = 0.0
  for coefficient in reverse coefficients { sum = sum * time + coefficient }
  sum
}

pub fn differentiate(coefficients: [F64]) -> List<F64> {
  List.filled_by(max(coefficients.size - 1, 0), k => F64(k + 1) * coefficients[k + 1])
}
