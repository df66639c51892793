// The fit is linear in the values, so fitting a lone 1 among zeros gives that point's weight.
fn response(size: Size, point: Int, term_count: Int) -> Solution {
  times = List.filled_by(size, i => F64(i))
  solve(times, List.filled_by(size, i => if i == point { 1.0 } else { 0.0 }), term_count)
}

test "even spacing gives Savitzky and Golay's weights for a quadratic through five points" {
  point = each(0..5)
  solution = response(5, point, 3)
  expect solution.value(2).is_near([-3.0, 12.0, 17.0, 12.0, -3.0][point] / 35.0, 1e-15)
  expect solution.rates(2).slope.is_near([-2.0, -1.0, 0.0, 1.0, 2.0][point] / 10.0, 1e-15)
  expect solution.rates(2).curvature.is_near([2.0, -1.0, -2.0, -1.0, 2.0][point] / 7.0, 1e-15)
}

test "even spacing gives Savitzky and Golay's weights for a quartic through seven points" {
  values = [5.0, -30.0, 75.0, 131.0, 75.0, -30.0, 5.0]
  slopes = [22.0, -67.0, -58.0, 0.0, 58.0, 67.0, -22.0]
  curvatures = [-13.0, 67.0, -19.0, -70.0, -19.0, 67.0, -13.0]
  point = each(0..7)
  solution = response(7, point, 5)
  expect solution.value(3).is_near(values[point] / 231.0, 1e-15)
  expect solution.rates(3).slope.is_near(slopes[point] / 252.0, 1e-15)
  expect solution.rates(3).curvature.is_near(curvatures[point] / 132.0, 1e-15)
}

test "a cubic is reproduced at each of some uneven times" {
  times: List<F64> = [-2.0, -1.75, 0.0, 0.125, 1.0, 3.5]
  at = each(0..6)
  solution = solve(times, times.map(t => t * t * t - 4.0 * t + 1.0), 4)
  t = times[at]
  expect solution.value(at).is_near(t * t * t - 4.0 * t + 1.0, 1e-13)
  expect solution.rates(at).slope.is_near(3.0 * t * t - 4.0, 1e-13)
  expect solution.rates(at).curvature.is_near(6.0 * t, 1e-13)
  expect solution.squared_error < 1e-26
}

test "a constant has no slope at all, however large it is" {
  solution = solve([0.1, 0.3, 0.7, 0.8], List.filled(4, 1e15 / 3.0), 3)
  expect solution.value(1) == 1e15 / 3.0
    and solution.rates(1) == Rates { slope: 0.0, curvature: 0.0 }
  expect solution.squared_error == 0.0 and solution.term_count == 3
}

test "no more terms are fitted than there are distinct times" {
  solution = solve([1.0, 1.0, 2.0, 2.0], [1.0, 3.0, 10.0, 12.0], 4)
  expect solution.term_count == 2
  expect solution.value(0) == 2.0 and solution.squared_error == 4.0
}
