// Tells two logs from any other two by a 64-bit hash, but for a remote chance.

import leb128
import xxh { Xxh64 }
import ./events { Event }

// Comparisons are saved with this, so it has to stay the same in every run and every release. It's
// text because some readers of JSON round a large number.
pub fn fingerprint_of(first: [Event], second: [Event]) -> Text {
  var hash = Xxh64.new()
  add_log(edit hash, first)
  add_log(edit hash, second)
  hash.digest().hex(16)
}

// Each list and text begins with its size, so different logs never give the same bytes.
fn add_log(edit hash: Xxh64, log: [Event]) {
  hash.add(u64(log.size).le_bytes())
  var spelling = List<u8>()
  for event in log {
    spelling.clear()
    put_text(edit spelling, event.label)
    put_resources(edit spelling, event.reads)
    put_resources(edit spelling, event.writes)
    put_resources(edit spelling, event.updates)
    hash.add(spelling)
  }
}

fn put_resources(edit spelling: List<u8>, resources: [Text]) {
  leb128.put(edit spelling, u64(resources.size))
  for resource in resources { put_text(edit spelling, resource) }
}

fn put_text(edit spelling: List<u8>, text: Str) {
  leb128.put(edit spelling, u64(text.size))
  spelling.extend(text)
}
