// The hash table of an MO file. gettext probes it until it finds the key or an empty slot, and adds
// the system-dependent keys to it in the same way. So it would hang unless there's always an empty
// slot, and the table's size is prime, which makes the probes reach every slot.

// With this many slots, a table would take 4 GiB.
const size_limit = 1 << 30

// Returns the least prime that leaves over half of the slots empty, or none if that's too large.
pub fn size_for(key_count: Size) -> Size? {
  for size in max(3, 2 * key_count + 1)..size_limit {
    if has_no_factor(size) { return size }
  }

  none
}

fn has_no_factor(number: Size) -> Bool {
  var factor = 2
  while factor * factor <= number {
    if number % factor == 0 { return false }
    factor += 1
  }

  true
}

// This is P. J. Weinberger's hash, which the format prescribes.
pub fn hash_of(key: [u8]) -> u32 {
  var hash: u32 = 0
  for byte in key {
    hash = (hash <<% 4) +% u32(byte)
    top = hash & 0xf000_0000
    hash = hash ^ (top >> 24) ^ top
  }

  hash
}

// Returns the slots for keys with these hashes. Each has a key's number from 1, or 0 if it's empty.
pub fn build(hashes: [u32], size: Size) -> List<u32> {
  // Keys with one hash are easy to write, so each goes on from where the last one stopped.
  var slots = List.filled(size, u32(0)), last_attempts = Map<u32, Size>()
  for at, hash in hashes {
    var attempt = last_attempts.get(hash) else 0
    while slots[probe(hash, attempt, size)] != 0 { attempt += 1 }
    slots[probe(hash, attempt, size)] = u32(at + 1)
    last_attempts[hash] = attempt
  }

  slots
}

fn probe(hash: u32, attempt: Size, size: Size) -> Size {
  (Int(hash) + attempt * (1 + Int(hash) % (size - 2))) % size
}
