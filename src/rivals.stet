// Checks a form against the originals of several entries. A file may have thousands for one
// message, so they're paired off as in a knockout tournament, and a form is checked against all at
// once.

import ./form { Form }
import ./good_entry
import ./originals { Originals }
import ./po { Draft }

pub type Rivals {
  // Where the entries are among the file's drafts.
  pub readonly positions: List<Size>,
  // Each entry's originals. Then come what nodes 0 and 1 both allow, what 2 and 3 do, and so on.
  nodes: List<Originals>,
}
  claim @nodes.size == max(0, 2 * @positions.size - 1)
  claim are_paired(@nodes, @positions.size)

spec fn are_paired(nodes: [Originals], count: Int) -> Bool {
  0 <= count and nodes.size <= 2 * count and every at in count..nodes.size {
    nodes[at].are_shared_by(nodes[2 * (at - count)], nodes[2 * (at - count) + 1])
  }
}

pub spec fn Rivals.are_of(self, drafts: [Draft]) -> Bool {
  every number, at in @positions { at < drafts.size and @nodes[number].are_of(drafts[at]) }
}

// Takes the drafts at these positions that are compared.
pub fn Rivals.new(drafts: [Draft], candidates: [Size]) -> Rivals {
  proved require every at in candidates {
    at < drafts.size and good_entry.originals_agree(drafts[at])
  }

  claim result.are_of(drafts)
  claim every at, draft in drafts {
    result.positions.has(at) == (candidates.has(at) and good_entry.is_compared(draft))
  }

  var positions = List<Size>(), nodes = List<Originals>()
  for at in candidates {
    nodes.push(originals.if_compared(drafts[at]) else continue)
    positions.push(at)
  }

  if positions.is_empty() { return Rivals { positions, nodes } }

  spec leaves = nodes
  for pair in 0..positions.size - 1 {
    invariant nodes.size == positions.size + pair and nodes[..positions.size] == leaves

    nodes.push(nodes[2 * pair].shared_with(nodes[2 * pair + 1]))
  }

  Rivals { positions, nodes }
}

pub spec fn Rivals.accepts(self, number: Int, form: Form) -> Bool {
  0 <= number < @nodes.size and @nodes[number].accept(form)
}

pub proof fn Rivals.judge_as_their_drafts(self, drafts: [Draft], form: Form) {
  require @are_of(drafts)

  claim every number, at in @positions {
    @accepts(number, form) == good_entry.is_safe_form(form, drafts[at])
  } by {
    @nodes[number].accept_what_is_safe(drafts[at], form)
  }
}

// Returns the number of an entry that the form isn't safe for.
pub fn Rivals.objector(self, form: Form) -> Size? {
  claim if result is some(number) {
    number < @positions.size and not @accepts(number, form)
  } else {
    every number in 0..@positions.size { @accepts(number, form) }
  }

  if (try @nodes.last()).can_take(form) {
    proof @last_speaks_for_all(0, form)
    return none
  }

  var at = @nodes.size - 1
  while at >= @positions.size {
    // If a node refuses the form, so does one of the two that it came from.
    invariant 0 <= at < @nodes.size and not @accepts(at, form)
    decreases at

    first = 2 * (at - @positions.size)
    proof @nodes[at].accept_what_both_do(@nodes[first], @nodes[first + 1], form)
    at = if @nodes[first].can_take(form) { first + 1 } else { first }
  }

  at
}

proof fn Rivals.last_speaks_for_all(self, start: Int, form: Form) {
  require 0 <= start < @nodes.size, @accepts(@nodes.size - 1, form)
  decreases @nodes.size - start

  claim every at in start..@nodes.size { @accepts(at, form) }

  if start == @nodes.size - 1 { return }
  @last_speaks_for_all(start + 1, form)
  pair = start / 2
  prove @accepts(@positions.size + pair, form)
}
