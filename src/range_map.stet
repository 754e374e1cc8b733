// A table from address ranges to values. Modules, pieces of memory, functions, lines and frame
// sizes are all kept in one of these.
import bytes { Bytes }
import ./machine { Range }

pub data Entry<T> { range: Range, value: T }

// The claim compares only neighbors, so that it's quick to test when a file is read.
pub type RangeMap<T> { pub readonly entries: List<Entry<T>> }
  claim every i in 1..@entries.size { @entries[i - 1].range.end <= @entries[i].range.start }

pub RangeMap<T: Bytes<For>> is Bytes

pub data Overlap { first: Range, second: Range }

// Takes the entries in any order, and fails if two of them share an address.
pub fn RangeMap.of<T>(take entries: List<Entry<T>>) -> RangeMap<T> {
  entries.sort_by(entry => entry.range.start)
  for i in 1..entries.size {
    first = entries[i - 1].range
    second = entries[i].range
    if first.end > second.start { fail Overlap { first, second } }
  }

  RangeMap { entries }
}

// Returns the entry that has this address, or else the nearest one above it.
pub fn RangeMap.at_or_above<T>(self, address: Int) -> read Entry<T>? {
  claim match result {
    some(found) => @entries.has(found) and address < found.range.end and every entry in @entries {
      entry == found or entry.range.end <= address or found.range.end <= entry.range.start
    }
    none => every entry in @entries { entry.range.end <= address }
  }

  @entries.get(@entries.partition_point(entry => entry.range.end <= address))
}

pub fn RangeMap.at<T>(self, address: Int) -> read Entry<T>? {
  claim if result is some(found) { @entries.has(found) and found.range.has(address) }
  claim every entry in @entries {
    if entry.range.has(address) { result == entry }
  }

  found = try @at_or_above(address)
  if found.range.has(address) { found } else { none }
}

// Whether `answer` is the value whose range has this address, or is none because there's no such
// range.
pub spec fn RangeMap.gives<T: Equal>(self, address: Int, answer: T?) -> Bool {
  match answer {
    some(value) => any entry in @entries {
      entry.range.start <= address < entry.range.end and entry.value == value
    }
    none => every entry in @entries { not entry.range.start <= address < entry.range.end }
  }
}

// What a search of every range would find.
pub spec fn RangeMap.value_at<T: Copy>(self, address: Int) -> T? {
  @entries.first_where(entry => entry.range.start <= address < entry.range.end)?.value
}

pub fn RangeMap.map<T, U>(self, convert: fn(T) -> U) -> RangeMap<U> {
  RangeMap {
    entries: @entries.map(entry => Entry { range: entry.range, value: convert(entry.value) }),
  }
}
