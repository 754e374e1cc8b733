// Finds the rounds of frames that repeat, so that a report can print each of them once.

const longest_round = 8
const fewest_rounds = 3

// The frames from `start` up to `repeats` are a round, which is printed. Any from there up to `end`
// repeat it, and are replaced by one line.
pub data Run { start: Size, repeats: Size, end: Size } where start < repeats, repeats <= end

pub fn Run.round_size(self) -> Int { @repeats - @start }

pub fn Run.rounds(self) -> Int { (@end - @start) / @round_size() }

// It's one frame, or at least three whole rounds of at most eight frames.
spec fn Run.is_whole(self) -> Bool {
  @end == @start + 1
    or (@round_size() <= 8 and @rounds() >= 3 and @end - @start == @rounds() * @round_size())
}

pub spec fn are_consecutive(all: [Run], count: Int) -> Bool {
  if all.is_empty() { return count == 0 }

  all[0].start == 0
    and all[all.size - 1].end == count
    and every i in 1..all.size { all[i - 1].end == all[i].start }
}

// Divides `count` frames into runs. `are_alike` takes the numbers of two frames.
pub fn runs(count: Size, are_alike: pure fn(Size, Size) -> Bool uses nothing) -> List<Run> {
  claim terminates

  // Every frame is in exactly one run, in order.
  claim are_consecutive(result, count)
  claim every run in result { run.end <= count and run.is_whole() }
  claim every run in result {
    every i in run.repeats..run.end { are_alike(i - run.round_size(), i) }
  }

  var found = List<Run>(), start = 0
  while start < count {
    invariant 0 <= start <= count and are_consecutive(found, start)

    run = longest_run(start, count, are_alike)
    found.push(run)
    start = run.end
  }

  found
}

// If no round qualifies, the run is just the frame at `start`.
fn longest_run(
  start: Size,
  count: Size,
  are_alike: pure fn(Size, Size) -> Bool uses nothing,
) -> Run {
  require start < count
  claim terminates
  claim result.start == start and result.end <= count and result.is_whole()
  claim every i in result.repeats..result.end { are_alike(i - result.round_size(), i) }

  var best = Run { start, repeats: start + 1, end: start + 1 }
  for size in 1..min(longest_round, count - start) + 1 {
    var next = start + size
    while next < count and are_alike(next - size, next) { next += 1 }

    rounds = (next - start) / size
    end = start + rounds * size
    if rounds >= fewest_rounds and end > best.end {
      best = Run { start, repeats: start + size, end }
    }
  }

  best
}
