// Compares what a translation reads with what the program passes, which is all that the original
// message reads.

import ./format { ArgumentType, Extent, Read }
import ./macros { Macro }

// Each case holds the number of the argument.
pub type Mismatch =
  | not_passed(Int)
  | wrong_type(WrongType)
  | reads_too_far(Int)
  // printf can't find a later argument without this one's type, and a hardened one aborts.
  | skipped(Int)
  // The originals don't agree on its type.
  | ambiguous(Int)
  // It's only a string's precision in the originals, so it may be huge.
  | pads_by_precision(Int)

pub data WrongType { argument: Int, passed: ArgumentType, read_as: ArgumentType }

Mismatch is Shown {
  fn text(self) -> Text {
    match self {
      :not_passed(argument) =>
        "the translation reads argument {argument}, which the original doesn't have"
      :wrong_type(wrong) => "the translation reads argument {wrong.argument} as {wrong.read_as}, but it's {wrong.passed}"
      :reads_too_far(argument) => "the translation needs the original's precision on argument {argument}, or it may read past the string's end"
      :skipped(argument) => "the translation skips argument {argument}, but reads a later one"
      :ambiguous(argument) => "the original reads argument {argument} as two different types"
      :pads_by_precision(argument) => "the translation uses argument {argument} as a width or a number's precision, but it's a string's precision, which may be huge"
    }
  }
}

// The harm that must never happen: printf, given the original's arguments, reads one that isn't
// there, reads one as another type, reads further into a string, has to step over one whose type it
// doesn't know, or pads by one that was only meant to cut a string short.
pub spec fn is_safe(original: [Read], translation: [Read]) -> Bool {
  every each in translation {
    (any given in original {
      given.argument == each.argument and reaches(given.extent, each.extent)
    })
      and (every given in original {
        given.argument != each.argument or given.as_type == each.as_type
      })
      and (each.argument <= 1 or any before in translation { before.argument == each.argument - 1 })
      and (each.role is not :padding
        or any given in original { given.argument == each.argument and allows_padding(given) })
  }
}

spec fn allows_padding(given: Read) -> Bool { given.role is not :value | :string_precision }

spec fn reaches(given: Extent, wanted: Extent) -> Bool {
  given is :whole
    or given == wanted
    or (given is :at_most(limit) and wanted is :at_most(size) and size <= limit)
}

// Whether no argument is read as two types.
pub spec fn is_consistent(reads: [Read]) -> Bool {
  every one in reads {
    every other in reads {
      one.argument != other.argument or one.as_type == other.as_type
    }
  }
}

// is_safe isn't too strict: the original's own placeholders pass, in any order and any number of
// times.
pub proof fn reordering_is_safe(original: [Read], translation: [Read]) {
  require is_consistent(original)
  require every each in original {
    each.argument <= 1 or any before in original { before.argument == each.argument - 1 }
  }

  require every each in original { translation.has(each) }
  require every each in translation { original.has(each) }

  claim is_safe(original, translation)
}

// A safe translation is safe on every machine, whichever type each macro stands for there.
pub proof fn is_safe_everywhere(
  original: [Read],
  translation: [Read],
  machine: Map<Macro, ArgumentType>,
) {
  require is_safe(original, translation)

  claim is_safe(
    original.map(each => expanded(each, machine)),
    translation.map(each => expanded(each, machine)),
  )
}

spec fn expanded(each: Read, machine: Map<Macro, ArgumentType>) -> Read {
  if each.as_type is :macro(macro) and machine.get(macro) is some(as_type) {
    Read { ..each, as_type }
  } else {
    each
  }
}

// What the program passes.
pub type Arguments {
  // For each argument, the original's furthest read.
  by_number: Map<Int, Read>,
  // Each argument with a precision that's a *. It may go further than that read, or less far.
  starred: Set<(Int, Extent)>,
  // Each * that the original uses for more than a string's precision.
  may_pad: Set<Int>,
}

pub spec fn Arguments.are_for(self, original: [Read]) -> Bool {
  (every number, passed in @by_number { passed.argument == number and original.has(passed) })
    and (every pair in @starred {
      any given in original { pair == (given.argument, given.extent) }
    })
    and (every number in @may_pad {
      any given in original { given.argument == number and allows_padding(given) }
    })
    and (every given in original { not allows_padding(given) or @may_pad.has(given.argument) })
    and every given in original {
      @by_number.get(given.argument) is some(passed)
        and passed.as_type == given.as_type
        and if given.extent is :given_by(_) {
          @starred.has((given.argument, given.extent))
        } else {
          reaches(passed.extent, given.extent)
        }
    }
}

pub fn passed_for(original: [Read]) -> Arguments fails Mismatch {
  claim if succeeds { result.are_for(original) }
  claim succeeds == is_consistent(original)

  var by_number = Map<Int, Read>(), starred = Set<(Int, Extent)>(), may_pad = Set<Int>()
  for at, each in original {
    invariant Arguments { by_number, starred, may_pad }.are_for(original[..at])

    if each.extent is :given_by(_) { starred.add((each.argument, each.extent)) }
    if each.role is :padding | :char_precision { may_pad.add(each.argument) }
    if by_number.get(each.argument) is some(earlier) {
      if earlier.as_type != each.as_type { fail :ambiguous(each.argument) }
      if earlier.extent is not :given_by(_) and not is_within(earlier.extent, each.extent) {
        continue
      }
    }

    by_number[each.argument] = each
  }

  Arguments { by_number, starred, may_pad }
}

// Whether printf may make this read, so long as no argument before it is skipped.
pub spec fn Arguments.allow_read(self, each: Read) -> Bool {
  @by_number.get(each.argument) is some(passed)
    and passed.as_type == each.as_type
    and @can_reach(each.argument, each.extent)
    and (each.role is not :padding or @may_pad.has(each.argument))
}

// Reordering, repeating and leaving off the last arguments are all allowed.
pub spec fn Arguments.accept(self, translation: [Read]) -> Bool {
  every each in translation {
    @allow_read(each)
      and (each.argument <= 1 or any before in translation { before.argument == each.argument - 1 })
  }
}

fn Arguments.can_reach(self, argument: Int, extent: Extent) -> Bool {
  passed = @by_number.get(argument) else return false
  is_within(extent, passed.extent) or @starred.has((argument, extent))
}

// Returns what two programs both pass.
pub fn Arguments.shared_with(self, other: Arguments) -> Arguments {
  claim every each: Read {
    result.allow_read(each) == (@allow_read(each) and other.allow_read(each))
  }

  var by_number = Map<Int, Read>()
  for number, mine in @by_number {
    invariant every done: Int {
      by_number.get(done)
        == if _rest.has(done) {
          none
        } else {
          shared_read(@by_number.get(done), other.by_number.get(done))
        }
    }

    if shared_read(mine, other.by_number.get(number)) is some(shared) { by_number[number] = shared }
  }

  var starred = @starred.union(other.starred)
  starred.retain(
    ((number, extent)) => @can_reach(number, extent) and other.can_reach(number, extent)
  )
  var may_pad = copy @may_pad
  may_pad.retain(number => other.may_pad.has(number))
  Arguments { by_number, starred, may_pad }
}

// Of two furthest reads of one argument, returns the one that allows less.
fn shared_read(one: Read?, other: Read?) -> Read? {
  (first, second) = (try one, try other)
  if first.as_type != second.as_type { return none }
  if first.extent is :given_by(_) or is_within(first.extent, second.extent) {
    first
  } else {
    second
  }
}

// Returns why printf could crash on a translation, or none if it's safe.
pub fn Arguments.mismatch(self, translation: [Read]) -> Mismatch? {
  claim every original: List<Read> {
    if @are_for(original) { (result is none) == is_safe(original, translation) }
  }

  claim (result is none) == @accept(translation)

  for each in translation {
    argument = each.argument
    passed = @by_number.get(argument) else return :not_passed(argument)
    if passed.as_type != each.as_type {
      return :wrong_type(WrongType { argument, passed: passed.as_type, read_as: each.as_type })
    }

    if not @can_reach(argument, each.extent) { return :reads_too_far(argument) }
  }

  used = Set.of(translation.map(each => each.argument))
  for each in translation {
    if each.argument > 1 and not used.has(each.argument - 1) { return :skipped(each.argument - 1) }
  }

  for each in translation {
    if each.role is :padding and not @may_pad.has(each.argument) {
      return :pads_by_precision(each.argument)
    }
  }

  none
}

// Whether a safe translation shows the last argument, and so all of them.
pub fn Arguments.are_all_shown(self, translation: [Read]) -> Bool {
  @by_number.is_empty() or translation.any(each => each.argument >= @by_number.size)
}

pub fn Arguments.have_a_macro(self) -> Bool {
  @by_number.any((_, passed) => passed.as_type is :macro(_))
}

fn is_within(inner: Extent, outer: Extent) -> Bool {
  match outer {
    :whole => true
    :at_most(limit) => inner is :at_most(size) and size <= limit

    // A * may be 0.
    :given_by(_) => false
  }
}
