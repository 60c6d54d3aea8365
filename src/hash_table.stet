// The hash table of an MO file. gettext probes it until it finds the key or an empty slot, and adds
// the system-dependent keys to it in the same way. So it would hang unless there's always an empty
// slot, and the table's size is prime, which makes the probes reach every slot.

part hash_table_lemmas

// With this many slots, a table would take 4 GiB.
const size_limit = 1 << 30

pub spec fn is_prime(number: Int) -> Bool {
  number >= 2 and every factor in 2..number { number % factor != 0 }
}

// Whether gettext can use a table of this size for that many keys, and find over half of it empty.
pub spec fn suits(size: Int, key_count: Int) -> Bool {
  size >= 3 and size > 2 * key_count and is_prime(size)
}

// Whether the table leads to each of these keys, and has nothing else.
pub spec fn has_just(slots: [u32], hashes: [u32]) -> Bool {
  slots.count(slot => slot != 0) == hashes.size
    and (every slot in slots { slot <= hashes.size })
    and every at, hash in hashes { leads_to(slots, hash, at + 1) }
}

// Whether gettext's search for a hash comes to a slot with this number, with no empty slot before.
pub spec fn leads_to(slots: [u32], hash: u32, number: Int) -> Bool {
  slots.size >= 3 and any attempt in 0..slots.size {
    slots[slot_tried(hash, attempt, slots.size)] == number and are_taken(slots, hash, attempt)
  }
}

spec fn are_taken(slots: [u32], hash: u32, attempts: Int) -> Bool {
  slots.size >= 3
    and every attempt in 0..attempts { slots[slot_tried(hash, attempt, slots.size)] != 0 }
}

// This takes one step at a time, as gettext does.
spec fn slot_tried(hash: u32, attempt: Int, size: Int) -> Int {
  require size >= 3

  claim 0 <= result < size

  if attempt <= 0 { return Int(hash) % size }
  next = slot_tried(hash, attempt - 1, size) + 1 + Int(hash) % (size - 2)
  if next >= size { next - size } else { next }
}

// Returns the least prime that leaves over half of the slots empty, or none if that's too large.
pub fn size_for(key_count: Size) -> Size? {
  claim if result is some(size) { size < size_limit and suits(size, key_count) }
  claim every size in 0..(result else size_limit) { not suits(size, key_count) }

  for size in max(3, 2 * key_count + 1)..size_limit {
    if has_no_factor(size) { return size }
  }

  none
}

fn has_no_factor(number: Size) -> Bool {
  require 2 <= number < size_limit

  claim result == is_prime(number)

  var factor = 2
  while factor * factor <= number {
    decreases number - factor

    if number % factor == 0 { return false }
    factor += 1
  }

  prove every large in factor..number { number % large != 0 } by {
    large_factor_has_a_small_one(number, factor, large)
  }

  true
}

// This is P. J. Weinberger's hash, which the format prescribes.
pub fn hash_of(key: [u8]) -> u32 {
  var hash: u32 = 0
  for byte in key {
    hash = (hash <<% 4) +% u32(byte)
    top = hash & 0xf000_0000
    hash = hash ^ (top >> 24) ^ top
  }

  hash
}

// Returns the slots for keys with these hashes. Each has a key's number from 1, or 0 if it's empty.
pub fn build(hashes: [u32], size: Size) -> List<u32> {
  proved require size < size_limit, suits(size, hashes.size)

  claim result.size == size and has_just(result, hashes)

  // Keys with one hash are easy to write, so each goes on from where the last one stopped.
  var slots = List.filled(size, u32(0)), last_attempts = Map<u32, Size>()
  for at, hash in hashes {
    invariant slots.size == size and slots.count(slot => slot != 0) == at
    invariant every done in 0..at { leads_to(slots, hashes[done], done + 1) }
    invariant every seen, attempts in last_attempts { are_taken(slots, seen, attempts) }

    var attempt = last_attempts.get(hash) else 0
    proof search_is_short(slots, hash, attempt)
    while slots[probe(hash, attempt, size)] != 0 {
      invariant 0 <= attempt <= at and are_taken(slots, hash, attempt)
      decreases at - attempt

      attempt += 1
      proof search_is_short(slots, hash, attempt)
    }

    slots[probe(hash, attempt, size)] = u32(at + 1)

    last_attempts[hash] = attempt
  }

  slots
}

fn probe(hash: u32, attempt: Size, size: Size) -> Size {
  require 3 <= size < size_limit, attempt < size

  claim result == slot_tried(hash, attempt, size)

  proof steps_add_up(hash, attempt, size)
  (Int(hash) + attempt * (1 + Int(hash) % (size - 2))) % size
}
