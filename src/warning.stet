// The warnings of a blamed dump. A small dump can have thousands that each repeat a long name, so
// their text is never kept. They hold places, which share their names.
import printf
import siphash
import ./dump { Dump }
import ./library { Library }
import ./place { Place }
import ./unwind { Gap }

// Warnings are the same if they're printed alike. So unlike a report's, they have no stack address.
pub type Warning = lacks_memory | link_passes(Place) | scan_passes(Place) | leads_nowhere

pub fn of(dump: Dump, library: Library, gap: Gap) -> Warning {
  match gap {
    :missing_memory(_) => :lacks_memory
    :passed_over(call) => :link_passes(place.of(dump, library, call))
    :scanned_past(call) => :scan_passes(place.of(dump, library, call))
    :outside_stack | :not_code(_, _) => :leads_nowhere
  }
}

pub fn Warning.wording(self) -> Text {
  printf.replace_control_chars(match self {
    :lacks_memory => "the dump lacks part of the stack"
    :link_passes(call) => "the link passes what may be {call.text_with_build()} (guess)"
    :scan_passes(call) => "the scan passes what may be {call.text_with_build()} (guess)"
    :leads_nowhere => "a frame size leads nowhere"
  })
}

// Different places can be printed alike. This keeps one warning for each wording, so that those
// which it gives out can be compared with `==`.
pub type Wordings { by_hash: Map<u64, List<Warning>> = Map() }

pub fn Wordings.new() -> Wordings { Wordings {} }

// Returns the first warning that it was given with this one's wording.
pub fn Wordings.first_like(edit self, warning: Warning) -> Warning {
  wording = warning.wording()
  edit kept = @by_hash.get_or_insert(hash_of(wording), [])
  if kept.first_where(other => other.wording() == wording) is some(first) { return first }

  kept.push(warning)
  warning
}

// A collision only costs a comparison, so the key needn't be secret.
fn hash_of(wording: Str) -> u64 { siphash.siphash13([0; 16], 0, wording) }
