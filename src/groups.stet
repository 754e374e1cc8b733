// Groups dumps by the place where they failed.
import ./dump { Dump }
import ./library { Library }
import ./place { Place }
import ./unwind

// An address outside every module says little, since all calls to a null pointer have the same one.
// So such a site also has its caller, which can only be found by a scan. If that scan passed a
// possible call or missing memory, the real caller may be there, so those count too.
pub data Site {
  place: Place,
  guessed_caller: Place? = none,
  passed_call: Place? = none,
  lacks_memory: Bool = false,
}

// All that's kept of a dump, so that many can be grouped without being in memory together.
pub data Crash { name: Text, reason: Text, site: Site }

pub data Group { site: Site, crashes: List<Crash> }

pub fn crash_of(name: Str, dump: Dump, library: Library) -> Crash {
  spec failed = dump.threads[dump.failed_index]
  claim terminates
  claim result.name == name and result.reason == dump.reason
  claim result.site.place == place.of(dump, library, failed.registers.pc)
  claim result.site.place is :outside(_) or result.site == Site { place: result.site.place }

  spec calls = unwind.walk(dump, failed, library).calls
  claim if result.site.place is :outside(_) {
    match calls.get(1) {
      some(caller) => caller.frame.found_by is :scan
        and result.site.guessed_caller == place.of(dump, library, caller.frame.address)
      none => result.site.guessed_caller is none
    }
  }

  claim if result.site.place is :outside(_) {
    result.site.lacks_memory == (any gap in calls[0].gaps { gap is :missing_memory(_) })
      and match result.site.passed_call {
        some(passed) => any gap in calls[0].gaps {
          gap is :scanned_past(call) and passed == place.of(dump, library, call)
        }
        none => every gap in calls[0].gaps { gap is not :scanned_past(_) }
      }
  }

  thread = dump.failed_thread()
  var site = Site { place: place.of(dump, library, thread.registers.pc) }
  if site.place is :outside(_) {
    trace = unwind.walk(dump, thread, library)
    if trace.calls.get(1) is some(caller) {
      site.guessed_caller = place.of(dump, library, caller.frame.address)
    }

    gaps = trace.calls[0].gaps
    site.lacks_memory = gaps.any(gap => gap is :missing_memory(_))
    if gaps.first_where(gap => gap is :scanned_past(_)) is some(:scanned_past(call)) {
      site.passed_call = place.of(dump, library, call)
    }
  }

  Crash { name, reason: dump.reason, site }
}

// The largest group comes first. Otherwise groups and their crashes stay in the order given.
pub fn group(crashes: [Crash]) -> List<Group> {
  claim terminates
  claim every crash in crashes {
    any each in result { each.site == crash.site }
  }

  claim every each in result {
    each.crashes == crashes.filter(crash => crash.site == each.site)
  }

  claim every i in 0..result.size {
    every j in 0..i { result[i].site != result[j].site }
  }

  claim every each in result { each.crashes.size > 0 }
  claim every i in 1..result.size { result[i - 1].crashes.size >= result[i].crashes.size }

  var groups = crashes
    .group_by(crash => crash.site)
    .map((site, members) => { Group { site, crashes: members } })

  groups.sort_by(each => -each.crashes.size)
  groups
}

// As in a report, a line has to be made safe before it goes to a terminal.
pub fn lines(groups: [Group]) -> List<Text> {
  var out = List<Text>()
  for each in groups {
    if not out.is_empty() { out.push("") }
    out.push("{each.crashes.size.with_noun("dump", "dumps")}: {place_text(each.site.place)}")
    if each.site.lacks_memory {
      out.push("  calls may be missing: the dump lacks part of the stack")
    }

    if each.site.passed_call is some(call) {
      out.push("  calls may be missing: the scan passes what may be {place_text(call)} (guess)")
    }

    if each.site.guessed_caller is some(caller) {
      out.push("  caller, by scan (guess): {place_text(caller)}")
    }

    for crash in each.crashes { out.push("  {crash.name}: {crash.reason}") }
  }

  out
}

// An offset only means something in one build, and two groups may differ in nothing else.
fn place_text(at: Place) -> Text {
  if at is :code(module, _, _) { "{at}, build {module.build}" } else { "{at}" }
}
