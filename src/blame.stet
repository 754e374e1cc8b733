// Chooses the frame of the failed thread that a dump is grouped under.
import ./dump { Dump }
import ./library { Library }
import ./place
import ./routines { Routines }
import ./unwind { Call }

pub type Blame =
  | not_shared    // the failure isn't in a shared routine
  | caller(Size)  // this is the first frame past the shared routines
  | no_caller     // the walk found no such frame

// `calls` is the failed thread's walk.
pub fn of(dump: Dump, library: Library, shared: Routines, calls: [Call]) -> Blame {
  require calls.size > 0
  claim terminates

  spec stopped = place.of(dump, library, calls[0].frame.address)
  claim (result is not :not_shared)
    == (shared.has(stopped)
      or (stopped is :outside(_)
        and calls.size > 1
        and shared.has(place.of(dump, library, calls[1].frame.address))))

  claim if result is :caller(number) {
    0 < number < calls.size
      and not shared.has(place.of(dump, library, calls[number].frame.address))
      and every i in 1..number { shared.has(place.of(dump, library, calls[i].frame.address)) }
  }

  claim if result is :no_caller {
    every i in 1..calls.size { shared.has(place.of(dump, library, calls[i].frame.address)) }
  }

  // Code outside every module has no name to list, so its guessed caller decides.
  first = if place.of(dump, library, calls[0].frame.address) is :outside(_) { 1 } else { 0 }
  for number in first..calls.size {
    if not shared.has(place.of(dump, library, calls[number].frame.address)) {
      return if number == first { :not_shared } else { :caller(number) }
    }
  }

  if first < calls.size { :no_caller } else { :not_shared }
}

// The frame whose place heads the dump's group.
pub fn Blame.frame_number(self) -> Size {
  match self {
    :caller(number) => number
    :not_shared | :no_caller => 0
  }
}
