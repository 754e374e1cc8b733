// Words every warning, both a frame's and a group's, and says which are worded alike. A small dump
// can have thousands that each repeat a long name, so their text is never kept. They hold places,
// which share their names.
import siphash
import ./dump { Dump }
import ./library { Library }
import ./machine { word_text }
import ./output { as_printed }
import ./place { Place }
import ./unwind { Gap }

// A `Gap` in terms that different dumps can share, which README.md calls a group's warning. It has
// a place instead of a call's address, has no stack address, and doesn't say why a frame size led
// nowhere.
pub type Warning = missing_memory | link_passes(Place) | scan_passes(Place) | leads_nowhere

pub fn of(dump: Dump, library: Library, gap: Gap) -> Warning {
  match gap {
    :missing_memory(_) => :missing_memory
    :link_passes(call) => :link_passes(place.of(dump, library, call))
    :scan_passes(call) => :scan_passes(place.of(dump, library, call))
    :outside_stack | :not_code(_, _) => :leads_nowhere
  }
}

pub fn line(indent: Str, text: Str) -> Text { "{indent}calls may be missing: {text}" }

// What a report says of a gap. Like the rest of a report, it has its names as they are.
pub fn gap_text(dump: Dump, library: Library, gap: Gap) -> Text {
  match gap {
    :outside_stack => "the frame size leads out of the stack"
    :missing_memory(address) => "the dump lacks the stack word at {word_text(address)}"
    :not_code(slot, value) => "{word_text(value)}, at {word_text(slot)}, isn't a return address"
    :link_passes(call) => passing("link", place.of(dump, library, call).text())
    :scan_passes(call) => passing("scan", place.of(dump, library, call).text())
  }
}

// Here and below, a wording is the text as it's printed.
pub fn gap_wording(dump: Dump, library: Library, gap: Gap) -> Text {
  as_printed(gap_text(dump, library, gap))
}

pub fn Warning.wording(self) -> Text {
  as_printed(match self {
    :missing_memory => "the dump lacks part of the stack"
    :link_passes(call) => passing("link", call.text_with_build())
    :scan_passes(call) => passing("scan", call.text_with_build())
    :leads_nowhere => "a frame size leads nowhere"
  })
}

fn passing(method: Str, call: Str) -> Text { "the {method} passes what may be {call} (guess)" }

pub fn without_repeats(warnings: [Warning]) -> List<Warning> {
  claim result.is_empty() == warnings.is_empty()
  claim every each in warnings {
    any kept in result { kept.wording() == each.wording() }
  }

  claim every kept in result {
    any each in warnings { kept.wording() == each.wording() }
  }

  claim every i in 0..result.size {
    every j in 0..i { result[i].wording() != result[j].wording() }
  }

  var wordings = Wordings.new()
  firsts = wordings.firsts_like(warnings)
  different = Set.of(firsts).into_list()
  prove every i in 0..warnings.size { different.has(firsts[i]) }
  prove every each in different { wordings.has(each) and each.wording() returns _ }

  proof each_has_its_own_wording(wordings, different)
  different
}

// Different places can be printed alike. This keeps one warning for each wording, so that those
// which it gives out can be compared with `==`.
pub type Wordings { by_hash: Map<u64, List<Warning>> = Map() }
  claim every hash, alike in @by_hash {
    every each in alike { each.wording() returns _ and hash_of(each.wording()) == hash }
  }
  claim every _, alike in @by_hash {
    every a in alike {
      every b in alike { a == b or a.wording() != b.wording() }
    }
  }

pub spec fn Wordings.has(self, warning: Warning) -> Bool {
  any _, alike in @by_hash { alike.has(warning) }
}

proof fn each_has_its_own_wording(wordings: Wordings, warnings: [Warning]) {
  require every each in warnings { wordings.has(each) }
  claim every i in 0..warnings.size {
    every j in 0..i {
      warnings[i] == warnings[j] or warnings[i].wording() != warnings[j].wording()
    }
  }
}

pub fn Wordings.new() -> Wordings { Wordings {} }

pub fn Wordings.firsts_like(edit self, warnings: [Warning]) -> List<Warning> {
  claim result.size == warnings.size
  claim every i in 0..result.size { result[i].wording() == warnings[i].wording() }
  claim every each in result { @has(each) }
  claim every each: Warning {
    if (old self).has(each) { @has(each) }
  }

  var firsts = List<Warning>()
  for at, warning in warnings {
    invariant firsts.size == at
    invariant every i in 0..at {
      firsts[i].wording() == warnings[i].wording() and @has(firsts[i])
    }

    invariant every each: Warning {
      if (old self).has(each) { @has(each) }
    }

    firsts.push(@first_like(warning))
  }

  firsts
}

// Returns the first warning that it was given with this one's wording.
fn Wordings.first_like(edit self, warning: Warning) -> Warning {
  claim result.wording() == warning.wording() and @has(result)
  claim every each: Warning {
    if (old self).has(each) { @has(each) }
  }

  wording = warning.wording()
  edit alike = @by_hash.get_or_insert(hash_of(wording), [])
  if alike.first_where(other => other.wording() == wording) is some(first) { return first }

  alike.push(warning)
  warning
}

// A collision only costs a comparison, so the key needn't be secret.
fn hash_of(wording: Str) -> u64 { siphash.siphash13([0; 16], 0, wording) }
