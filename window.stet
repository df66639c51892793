// The samples that a smoother keeps. Adding or dropping one is quick, however many there are.
import ./fit { Sample, distinct_times, is_in_order }
import ./reach { Reach, times_from_each }

pub type Window {
  // The samples, after `dropped` slots that are spare. Those are only closed up once they outnumber
  // the samples, since that moves them all.
  slots: List<Sample> = [],
  dropped: Size = 0,
  // How many times the samples have, so that a time window's least is checked without a search.
  distinct: Size = 0,
} where dropped <= slots.size
  claim is_in_order(@samples()) and @distinct == distinct_times(@samples())
  claim @dropped <= @samples().size and @distinct <= @samples().size

pub fn Window.new() -> Window { Window {} }

// The samples, oldest first.
pub fn Window.samples(self) -> [Sample] { @slots[@dropped..] }

pub fn Window.size(self) -> Size { @slots.size - @dropped }

pub fn Window.push(edit self, sample: Sample) {
  proved require not sample.time.is_nan(), every kept in @samples() { kept.time <= sample.time }

  claim identical(@samples(), old @samples() + [sample])

  if not (@samples().last() is some(last) and last.time == sample.time) { @distinct += 1 }
  @slots.push(sample)
}

// Drops the samples that are before the window for a sample at `time`.
pub fn Window.trim(edit self, reach: Reach, time: F64) {
  claim reach.keeps(@samples(), old @samples(), time)
  claim (@size() == 0) == (old @size() == 0)

  // A time window is never short of its least while there are earlier times, and splits no time.
  claim if reach is :timed(span) and @size() < old @size() {
    distinct_times(@samples()) > span.least_steps
      and (old @samples())[old @size() - @size() - 1].time < @samples()[0].time
  }

  spec before = @samples()
  proof times_from_each(before)
  while not @is_all_taken(reach, time) {
    invariant @size() <= before.size and identical(@samples(), before[before.size - @size()..])
    invariant reach.skips(before, time, before.size - @size())
    invariant (@size() == 0) == before.is_empty()

    @drop_first()
  }
}

// Whether the window for a sample at `time` reaches back to the first of these samples.
pub fn Window.is_all_taken(self, reach: Reach, time: F64) -> Bool {
  claim result == reach.starts_at(@samples(), time, 0)

  proof times_from_each(@samples())
  first = @samples().first() else return true
  match reach {
    :counted(count) => @size() <= count.size
    :timed(span) => not (time - first.time > span.back) or @distinct - 1 <= span.least_steps
  }
}

fn Window.drop_first(edit self) {
  require @size() > 1

  claim identical(@samples(), (old @samples())[1..])

  proof times_from_each(@samples())
  if @slots[@dropped].time < @slots[@dropped + 1].time { @distinct -= 1 }
  @dropped += 1
  if 2 * @dropped > @slots.size { @slots.remove_range(0, replace(edit @dropped, 0)) }
}
