// What's known of each piece of one kind, without building its payload. It's worked out when the
// library is loaded and all readers share it, so that `keep` and `cost` never have to shape a page.
import ./piece { Fingerprint, fingerprint_of }

// `first_alike` is the number of the first piece that has this fingerprint. A book may have a
// million entries, so the numbers are narrow. The library's limits keep them far inside a u32.
pub data Entry { fingerprint: Fingerprint, payload_size: u32, first_alike: u32 }

pub type Index {
  pub readonly entries: List<Entry> = [],  // by the piece's number
  pub readonly first_with: Map<Fingerprint, u32> = Map(),
}
  claim @entries.size <= 1 << 32
  claim every entry in @entries { @first_with.get(entry.fingerprint) == entry.first_alike }
  claim every fingerprint, number in @first_with {
    number < @entries.size and @entries[number].fingerprint == fingerprint
  }

pub fn Index.new() -> Index { Index {} }

pub spec fn Index.describes(self, number: Int, payload: Str) -> Bool {
  @entries.get(number) is some(entry)
    and entry.fingerprint == fingerprint_of(payload)
    and entry.payload_size == payload.size
}

// Adds the piece with the next number.
pub fn Index.add(edit self, payload: Str) {
  claim @entries.size == (old @entries).size + 1 and @entries.starts_with(old @entries)
  claim @describes(@entries.size - 1, payload)

  fingerprint = fingerprint_of(payload)
  first_alike = @first_with.get_or_insert(fingerprint, u32(@entries.size))
  @entries.push(Entry { fingerprint, payload_size: u32(payload.size), first_alike })
}
