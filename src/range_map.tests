type Small = Int where 0 <= it <= 40
type Length = Int where 1 <= it <= 6

test "agrees with a search of every range" (spans: List<(Small, Length)>) {
  var entries = List<Entry<Int>>()
  for value, (start, length) in spans {
    entry = Entry { range: Range { start, end: start + length }, value }
    if any address in start..start + length { entries.any(other => other.range.has(address)) } {
      expect RangeMap.of(entries + [entry]) fails Overlap { .. }
    } else {
      entries.push(entry)
    }
  }

  map = RangeMap.of(entries)
  for address in -1..48 {
    expect map.at(address)?.value == entries.first_where(entry => entry.range.has(address))?.value
  }
}
