// A cart speeds up at 2 m/s² along a track. Its position sensor is noisy, reports at uneven times,
// and drops out for a second. This prints its speed as found by subtracting neighboring readings,
// beside the speed and acceleration that a Smoother finds.
import random
import slopes { Estimate, Options, Sample, Smoother }

fn record_cart() -> List<Sample> {
  var rng = random.new(1), time = 0.0
  List.filled_by(24, i => {
    time += if i == 12 { 1.0 } else { 0.02 + 0.16 * rng.float() }
    Sample { time, value: time * time + 0.02 * rng.normal() }
  })
}

fn main() {
  samples = record_cart()
  var smoother = Smoother.new(Options { window: 9, delay: :centered, max_step: 0.5 })
  var estimates = List<Estimate>()
  for sample in samples { estimates.append(smoother.push(sample.time, sample.value)) }
  estimates.append(smoother.flush())

  print_row(["time", "position", "true speed", "subtracted", "slope", "curvature", "scatter"])
  for i, found in estimates {
    subtracted = samples.get(i - 1).map(last => (found.raw - last.value) / (found.time - last.time))
    print_row([
      cell(found.time),
      cell(found.value),
      cell(2.0 * found.time),
      cell(subtracted),
      cell(found.slope),
      cell(found.curvature),
      cell(found.scatter),
    ])
  }
}

fn cell(number: F64?) -> Text { number.map(known => known.to_fixed(3)) else "-" }

fn print_row(cells: [Text]) {
  Console.print(cells.map(text => text.pad_start(12)).join(""))
}
