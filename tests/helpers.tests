// What the tests share for making samples and for reading estimates.
import ../slopes { Sample }

pub fn samples_at(points: [(F64, F64)]) -> List<Sample> {
  points.map(((time, value)) => Sample { time, value })
}

// A sample for each reading, a second apart.
pub fn each_second(readings: [F64]) -> List<Sample> {
  List.filled_by(readings.size, i => Sample { time: F64(i), value: readings[i] })
}
