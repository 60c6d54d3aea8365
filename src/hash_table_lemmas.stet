// Why a search of a table whose size is prime never tries a slot twice, and so always ends.

part of hash_table

// No search passes more slots than the table has keys, whichever slots those are in.
pub proof fn search_is_short(slots: [u32], hash: u32, attempts: Int) {
  require is_prime(slots.size), slots.count(slot => slot != 0) < slots.size
  require attempts >= 0, are_taken(slots, hash, attempts)

  claim attempts <= slots.count(slot => slot != 0)

  each_attempt_passes_a_key(slots, hash, min(attempts, slots.size))
}

// The keys that gettext adds on loading hide none of the others.
pub proof fn filling_loses_no_key(before: [u32], after: [u32], hash: u32, number: Int) {
  require number != 0, leads_to(before, hash, number)
  require after.size == before.size, every at, slot in before { slot == 0 or after[at] == slot }

  claim leads_to(after, hash, number)
}

proof fn each_attempt_passes_a_key(slots: [u32], hash: u32, attempts: Int) {
  require is_prime(slots.size), 0 <= attempts <= slots.size, are_taken(slots, hash, attempts)
  decreases attempts

  claim attempts <= slots.count(slot => slot != 0)

  if attempts == 0 { return }
  last = slot_tried(hash, attempts - 1, slots.size)
  prove every earlier in 0..attempts - 1 { slot_tried(hash, earlier, slots.size) != last } by {
    attempts_differ(hash, earlier, attempts - 1, slots.size)
  }

  each_attempt_passes_a_key(slots.with_item_at(last, 0), hash, attempts - 1)
}

proof fn attempts_differ(hash: u32, earlier: Int, later: Int, size: Int) {
  require size >= 3, is_prime(size), 0 <= earlier < later < size

  claim slot_tried(hash, earlier, size) != slot_tried(hash, later, size)

  step = 1 + Int(hash) % (size - 2)

  // If both came to one slot, the steps between them would add up to a multiple of the size.
  steps_add_up(hash, earlier, size)
  steps_add_up(hash, later, size)
  prime_divides_no_product(
    size,
    later - earlier,
    step,
    (hash + later * step) / size - (hash + earlier * step) / size,
  )
}

proof fn steps_add_up(hash: u32, attempt: Int, size: Int) {
  require size >= 3, attempt >= 0

  spec step = 1 + Int(hash) % (size - 2)

  claim slot_tried(hash, attempt, size) == (hash + attempt * step) % size

  if attempt == 0 { return }
  steps_add_up(hash, attempt - 1, size)
}

// This is Euclid's lemma.
proof fn prime_divides_no_product(prime: Int, one: Int, other: Int, quotient: Int) {
  require is_prime(prime), 0 < one < prime, 0 < other < prime
  decreases other

  claim one * other != quotient * prime

  if other > 1 {
    prime_divides_no_product(prime, one, prime % other, one - prime / other * quotient)
  }
}

proof fn large_factor_has_a_small_one(number: Int, root: Int, large: Int) {
  require 2 <= root <= large < number < root * root
  require every small in 2..root { number % small != 0 }

  claim number % large != 0

  if number % large == 0 { division_is_unique(number, number / large, large, 0) }
}
