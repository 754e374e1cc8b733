// Groups dumps by the place where they failed, or else by the code that called the shared routines.
import ./blame
import ./dump { Dump }
import ./library { Library }
import ./place { Place }
import ./routines { Routines }
import ./unwind { Call, RealFrame }
import ./warning { Warning, Wordings }

// An address outside every module says little, since all calls to a null pointer have the same one.
// So such a site also has its caller, which can only be found by a scan. If that scan passed a
// possible call or missing memory, the real caller may be there, so those count too.
// A blamed caller has the last two fields instead, which say how far it can be trusted.
pub data Site {
  place: Place,
  guessed_caller: Place? = none,
  passed_call: Place? = none,
  lacks_memory: Bool = false,
  is_guess: Bool = false,
  warnings: List<Warning> = [],
}

// All that's kept of a dump, so that many can be grouped without being in memory together.
pub data Crash {
  name: Text,
  reason: Text,
  site: Site,
  stopped: Place? = none,      // frame 0's place, if a caller is blamed
  lacks_caller: Bool = false,  // it failed in a shared routine, and there's no frame to blame
}

pub data Group { site: Site, crashes: List<Crash> }

pub fn crash_of(name: Str, dump: Dump, library: Library, shared: Routines?) -> Crash {
  claim terminates
  claim result.name == name and result.reason == dump.reason

  spec walked = unwind.walk(dump, dump.failed_thread(), library).calls
  spec blamed = if shared is some(all) { blame.of(dump, library, all, walked) } else { :not_shared }
  claim result.lacks_caller == (blamed is :no_caller)
  claim if blamed is :caller(number) {
    result.stopped == own_site(dump, library).place
      and result.site == Site {
        place: place.of(dump, library, walked[number].frame.address),
        is_guess: walked[number].frame.is_guess,
        warnings: warnings_of(dump, library, walked[..number]),
      }
  } else {
    result.stopped is none and result.site == own_site(dump, library)
  }

  crash = Crash { name, reason: dump.reason, site: own_site(dump, library) }
  listed = shared else return crash
  calls = unwind.walk(dump, dump.failed_thread(), library).calls
  match blame.of(dump, library, listed, calls) {
    :not_shared => crash
    :no_caller => Crash { ..crash, lacks_caller: true }
    :caller(number) => {
      frame = calls[number].frame
      site = Site {
        place: place.of(dump, library, frame.address),
        is_guess: frame.is_guess,
        warnings: warnings_of(dump, library, calls[..number]),
      }

      Crash { ..crash, site, stopped: crash.site.place }
    }
  }
}

// The site of a dump that isn't blamed on a caller.
fn own_site(dump: Dump, library: Library) -> Site {
  spec failed = dump.threads[dump.failed_index]
  claim terminates
  claim not result.is_guess and result.warnings.is_empty()
  claim result.place == place.of(dump, library, failed.registers.pc)
  claim result.place is :outside(_) or result == Site { place: result.place }

  spec calls = unwind.walk(dump, failed, library).calls
  claim if result.place is :outside(_) {
    match calls.get(1) {
      some(caller) => caller.frame.found_by is :scan
        and result.guessed_caller == place.of(dump, library, caller.frame.address)
      none => result.guessed_caller is none
    }
  }

  claim if result.place is :outside(_) {
    result.lacks_memory == (any gap in calls[0].gaps { gap is :missing_memory(_) })
      and match result.passed_call {
        some(passed) => any gap in calls[0].gaps {
          gap is :scan_passes(call) and passed == place.of(dump, library, call)
        }
        none => every gap in calls[0].gaps { gap is not :scan_passes(_) }
      }
  }

  thread = dump.failed_thread()
  var site = Site { place: place.of(dump, library, thread.registers.pc) }
  if site.place is :outside(_) {
    trace = unwind.walk(dump, thread, library)
    if trace.calls.get(1) is some(caller) {
      site.guessed_caller = place.of(dump, library, caller.frame.address)
    }

    gaps = trace.calls[0].gaps
    site.lacks_memory = gaps.any(gap => gap is :missing_memory(_))
    if gaps.first_where(gap => gap is :scan_passes(_)) is some(:scan_passes(call)) {
      site.passed_call = place.of(dump, library, call)
    }
  }

  site
}

// Each line comes once, where it's first called for.
fn warnings_of(dump: Dump, library: Library, calls: [Call]) -> List<Warning> {
  claim terminates
  claim result.is_empty() == every call in calls { call.gaps.is_empty() }
  claim every call in calls {
    every gap in call.gaps {
      any kept in result { kept.wording() == warning.of(dump, library, gap).wording() }
    }
  }

  claim every i in 0..result.size {
    every j in 0..i { result[i].wording() != result[j].wording() }
  }

  // A deep stack can repeat a gap at every frame, and its line may have a long build identifier.
  var warnings = List<Warning>()
  for gap in Set.of(calls.flat_map(call => call.gaps)) {
    warnings.push(warning.of(dump, library, gap))
  }

  warning.without_repeats(warnings)
}

// With no guess and no warning, the blame falls on the innermost real call that isn't shared.
pub proof fn the_real_caller_is_blamed(
  name: Str,
  dump: Dump,
  library: Library,
  shared: Routines,
  real: [RealFrame],
) {
  require unwind.are_real_calls(dump, dump.failed_thread(), library, real)

  spec crash = crash_of(name, dump, library, shared)
  spec calls = unwind.walk(dump, dump.failed_thread(), library).calls
  spec depth = blame.of(dump, library, shared, calls).frame_number()
  claim if crash.stopped is not none
      and not crash.site.is_guess
      and crash.site.warnings.is_empty() {
    depth < real.size
      and crash.site.place == place.of(dump, library, real[depth].address)
      and not shared.has(crash.site.place)
      and every i in 0..depth { shared.has(place.of(dump, library, real[i].address)) }
  }

  unwind.a_walk_is_exact_until_in_doubt(dump, dump.failed_thread(), library, real, depth)
}

// The largest group comes first. Otherwise groups and their crashes stay in the order given.
pub fn group(crashes: [Crash]) -> List<Group> {
  claim terminates
  claim every crash in crashes {
    any each in result { each.site == crash.site }
  }

  claim every each in result {
    each.crashes == crashes.filter(crash => crash.site == each.site)
  }

  claim every i in 0..result.size {
    every j in 0..i { result[i].site != result[j].site }
  }

  claim every each in result { each.crashes.size > 0 }
  claim every i in 1..result.size { result[i - 1].crashes.size >= result[i].crashes.size }

  var groups = crashes
    .group_by(crash => crash.site)
    .map((site, members) => { Group { site, crashes: members } })

  groups.sort_by(each => -each.crashes.size)
  groups
}

// Makes different dumps' warnings equal if they're printed alike.
fn with_common_warnings(crashes: [Crash]) -> List<Crash> {
  claim terminates
  claim result.size == crashes.size
  claim every i in 0..result.size { result[i].differs_only_in_warnings(crashes[i]) }
  claim every i in 0..result.size {
    every j in 0..result[i].site.warnings.size {
      result[i].site.warnings[j].wording() == crashes[i].site.warnings[j].wording()
    }
  }

  claim every a in result {
    every b in result {
      every x in a.site.warnings {
        every y in b.site.warnings { (x == y) == (x.wording() == y.wording()) }
      }
    }
  }

  var wordings = Wordings.new(), done = List<Crash>()
  for at, crash in crashes {
    invariant done.size == at and every i in 0..at { done[i].differs_only_in_warnings(crashes[i]) }
    invariant every i in 0..at {
      every j in 0..done[i].site.warnings.size {
        done[i].site.warnings[j].wording() == crashes[i].site.warnings[j].wording()
      }
    }

    invariant every earlier in done {
      every each in earlier.site.warnings { wordings.has(each) }
    }

    site = Site { ..crash.site, warnings: wordings.firsts_like(crash.site.warnings) }
    done.push(Crash { ..crash, site })
  }

  done
}

spec fn Crash.differs_only_in_warnings(self, other: Crash) -> Bool {
  self == Crash { ..other, site: Site { ..other.site, warnings: @site.warnings } }
    and @site.warnings.size == other.site.warnings.size
}

// As with a report, the lines may not fit in memory together, and each has to be made safe before
// it goes to a terminal.
pub fn write(crashes: [Crash], add_line: fn(Str)) {
  for index, each in group(with_common_warnings(crashes)) {
    if index > 0 { add_line("") }
    each.write(add_line)
  }
}

fn Group.write(self, add_line: fn(Str)) {
  mark = if @site.is_guess { " (guess)" } else { "" }
  add_line("{@crashes.size.with_noun("dump", "dumps")}{mark}: {@site.place.text_with_build()}")
  for each in @site.warnings { add_line(warning_line(each)) }
  if @site.lacks_memory { add_line(warning_line(:missing_memory)) }
  if @site.passed_call is some(call) { add_line(warning_line(:scan_passes(call))) }
  if @site.guessed_caller is some(caller) {
    add_line("  caller, by scan (guess): {caller.text_with_build()}")
  }

  if @crashes.any(crash => crash.lacks_caller) {
    add_line("  no caller outside the shared routines was found")
  }

  for crash in @crashes {
    add_line("  {crash.name}: {crash.reason}")
    if crash.stopped is some(at) { add_line("    stopped: {at.text_with_build()}") }
  }
}

fn warning_line(each: Warning) -> Text { warning.line("  ", each.wording()) }
