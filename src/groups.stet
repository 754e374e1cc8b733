// Groups dumps by the place where they failed, or else by the code that called the shared routines.
import ./blame
import ./dump { Dump }
import ./library { Library }
import ./place { Place }
import ./routines { Routines }
import ./unwind { Call, RealFrame }
import ./warning { Warning, Wordings }

// `warnings` are those of the frames on the way to a blamed caller, or of the scan for an outside
// address's caller.
pub data Site { place: Place, basis: Basis = :known, warnings: List<Warning> = [] }

// An address outside every module says little, since all calls to a null pointer have the same one.
// So such a site also has its caller, which can only be found by a scan.
pub type Basis =
  | known    // the thread stopped here, in a module, or this is a blamed frame that isn't a guess
  | guessed  // this is a blamed frame that's a guess
  | outside(guessed_caller: Place?)

// All that's kept of a dump, so that many can be grouped without being in memory together.
pub data Crash {
  name: Text,
  reason: Text,
  site: Site,
  stopped: Place? = none,      // frame 0's place, if a caller is blamed
  lacks_caller: Bool = false,  // it failed in a shared routine, and there's no frame to blame
}

pub data Group { site: Site, crashes: List<Crash> }

pub fn crash_of(name: Str, dump: Dump, library: Library, shared: Routines?) -> Crash {
  claim terminates
  claim result.name == name and result.reason == dump.reason

  spec failed = dump.threads[dump.failed_index]
  spec stop = place.of(dump, library, failed.registers.pc)
  spec walked = unwind.walk(dump, failed, library).calls
  spec verdict = if shared is some(all) {
    blame.of(dump, library, all, walked)
  } else {
    :not_shared
  }

  claim result.lacks_caller == (verdict is :no_caller)
  claim if verdict is :caller(number) {
    result.stopped == stop
      and result.site == Site {
        place: place.of(dump, library, walked[number].frame.address),
        basis: if walked[number].frame.is_guess { :guessed } else { :known },
        warnings: warnings_of(dump, library, walked[..number]),
      }
  } else {
    result.stopped is none
      and if stop is :outside(_) {
        result.site == outside_site(dump, library, walked)
          and result.site.place == stop
          and (walked.size == 1 or walked[1].frame.found_by is :scan)
      } else {
        result.site == Site { place: stop }
      }
  }

  thread = dump.failed_thread()
  stopped = place.of(dump, library, thread.registers.pc)
  crash = Crash { name, reason: dump.reason, site: Site { place: stopped } }

  // A stack can be deep, so it's only walked if a caller may matter.
  if shared is none and stopped is not :outside(_) { return crash }

  calls = unwind.walk(dump, thread, library).calls
  blamed = if shared is some(listed) { blame.of(dump, library, listed, calls) } else { :not_shared }
  if blamed is :caller(number) {
    frame = calls[number].frame
    site = Site {
      place: place.of(dump, library, frame.address),
      basis: if frame.is_guess { :guessed } else { :known },
      warnings: warnings_of(dump, library, calls[..number]),
    }

    return Crash { ..crash, site, stopped }
  }

  site = if stopped is :outside(_) { outside_site(dump, library, calls) } else { crash.site }
  Crash { ..crash, site, lacks_caller: blamed is :no_caller }
}

// The site of a thread that stopped outside every module. If the scan for its caller passed a
// possible call or missing memory, the real caller may be there, so those count too.
fn outside_site(dump: Dump, library: Library, calls: [Call]) -> Site {
  require calls.size > 0
  claim terminates
  claim result.place == place.of(dump, library, calls[0].frame.address)
  claim result.basis is :outside(guessed) and match calls.get(1) {
    some(caller) => guessed == place.of(dump, library, caller.frame.address)
    none => guessed is none
  }

  claim result.warnings.size == calls[0].gaps.size
  claim every i, gap in calls[0].gaps {
    (result.warnings[i] is :missing_memory) == (gap is :missing_memory(_))
      and if gap is :scan_passes(call) {
        result.warnings[i] == :scan_passes(place.of(dump, library, call))
      } else {
        result.warnings[i] is not :scan_passes(_)
      }
  }

  Site {
    place: place.of(dump, library, calls[0].frame.address),
    basis: :outside(calls.get(1).map(caller => place.of(dump, library, caller.frame.address))),
    warnings: calls[0].gaps.map(gap => warning.of(dump, library, gap)),
  }
}

// Each line comes once, where it's first called for.
fn warnings_of(dump: Dump, library: Library, calls: [Call]) -> List<Warning> {
  claim terminates
  claim result.is_empty() == every call in calls { call.gaps.is_empty() }
  claim every call in calls {
    every gap in call.gaps {
      any kept in result { kept.wording() == warning.of(dump, library, gap).wording() }
    }
  }

  claim every i in 0..result.size {
    every j in 0..i { result[i].wording() != result[j].wording() }
  }

  // A deep stack can repeat a gap at every frame, and its line may have a long build identifier.
  var warnings = List<Warning>()
  for gap in Set.of(calls.flat_map(call => call.gaps)) {
    warnings.push(warning.of(dump, library, gap))
  }

  warning.without_repeats(warnings)
}

// With no guess and no warning, the blame falls on the innermost real call that isn't shared.
pub proof fn the_real_caller_is_blamed(
  name: Str,
  dump: Dump,
  library: Library,
  shared: Routines,
  real: [RealFrame],
) {
  require unwind.are_real_calls(dump, dump.failed_thread(), library, real)

  spec crash = crash_of(name, dump, library, shared)
  spec calls = unwind.walk(dump, dump.failed_thread(), library).calls
  spec depth = blame.of(dump, library, shared, calls).frame_number()
  claim if crash.stopped is not none
      and crash.site.basis is not :guessed
      and crash.site.warnings.is_empty() {
    depth < real.size
      and crash.site.place == place.of(dump, library, real[depth].address)
      and not shared.has(crash.site.place)
      and every i in 0..depth { shared.has(place.of(dump, library, real[i].address)) }
  }

  unwind.a_walk_is_exact_until_in_doubt(dump, dump.failed_thread(), library, real, depth)
}

// The largest group comes first. Otherwise groups and their crashes stay in the order given.
pub fn group(crashes: [Crash]) -> List<Group> {
  claim terminates
  claim every crash in crashes {
    any each in result { each.site.is_like(crash.site) }
  }

  claim every each in result {
    each.crashes == crashes.filter(crash => each.site.is_like(crash.site))
  }

  claim every i in 0..result.size {
    every j in 0..i { not result[i].site.is_like(result[j].site) }
  }

  claim every each in result { each.crashes.size > 0 }
  claim every i in 1..result.size { result[i - 1].crashes.size >= result[i].crashes.size }

  sites = common_sites(crashes)
  var members = Map<Site, List<Crash>>()
  for at, crash in crashes {
    invariant every i in 0..at { members.has(sites[i]) }
    invariant every site, alike in members {
      sites.has(site)
        and alike.size > 0
        and alike == crashes[..at].filter(earlier => site.is_like(earlier.site))
    }

    members.get_or_insert(sites[at], []).push(crash)
  }

  var groups = members.map((site, alike) => Group { site, crashes: alike })
  groups.sort_by(each => -each.crashes.size)
  groups
}

// Whether dumps with these sites belong together. Outside every module, warnings have to name the
// same places. A blamed dump's only have to be worded alike.
pub spec fn Site.is_like(self, other: Site) -> Bool {
  if @basis is :outside(_) { return self == other }

  @place == other.place
    and @basis == other.basis
    and @warnings.size == other.warnings.size
    and every i in 0..@warnings.size { @warnings[i].wording() == other.warnings[i].wording() }
}

// Returns a site like each crash's. Those that are like each other are equal, so they can be keys.
fn common_sites(crashes: [Crash]) -> List<Site> {
  claim terminates
  claim result.size == crashes.size
  claim every i in 0..result.size { result[i].is_like(crashes[i].site) }
  claim every site in result {
    every i in 0..result.size { site.is_like(crashes[i].site) == (site == result[i]) }
  }

  claim every a in result {
    every b in result { a.is_like(b) == (a == b) }
  }

  var wordings = Wordings.new(), sites = List<Site>()
  for at, crash in crashes {
    invariant sites.size == at and every i in 0..at { sites[i].is_like(crashes[i].site) }
    invariant every site in sites {
      site.basis is :outside(_) or every each in site.warnings { wordings.has(each) }
    }

    if crash.site.basis is :outside(_) {
      sites.push(crash.site)
    } else {
      sites.push(Site { ..crash.site, warnings: wordings.firsts_like(crash.site.warnings) })
    }
  }

  sites
}

// As with a report, the lines may not fit in memory together, and each has to be made safe before
// it goes to a terminal.
pub fn write(crashes: [Crash], add_line: fn(Str)) {
  for index, each in group(crashes) {
    if index > 0 { add_line("") }
    each.write(add_line)
  }
}

fn Group.write(self, add_line: fn(Str)) {
  mark = if @site.basis is :guessed { " (guess)" } else { "" }
  add_line("{@crashes.size.with_noun("dump", "dumps")}{mark}: {@site.place.text_with_build()}")
  for each in @site.warnings { add_line(warning.line("  ", each.wording())) }
  if @site.basis is :outside(some(caller)) {
    add_line("  caller, by scan (guess): {caller.text_with_build()}")
  }

  if @crashes.any(crash => crash.lacks_caller) {
    add_line("  no caller outside the shared routines was found")
  }

  for crash in @crashes {
    add_line("  {crash.name}: {crash.reason}")
    if crash.stopped is some(at) { add_line("    stopped: {at.text_with_build()}") }
  }
}
