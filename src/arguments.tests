import ./format { reads }

fn compared(original: Str, translation: Str) -> Mismatch? {
  passed = passed_for(reads(original)) catch Mismatch(mismatch) { return mismatch }
  passed.mismatch(reads(translation))
}

fn wrong_type(argument: Int, passed: ArgumentType, read_as: ArgumentType) -> Mismatch {
  :wrong_type(WrongType { argument, passed, read_as })
}

test compared {
  "%s has %d", "%s hat %d"                 => none
  "%s has %d", "%2$d hat %1$s"             => none
  "%2$s has %1$d", "%d hat %s"             => none
  "%s", "%1$s, %1$s"                       => none
  "%d %u %f", "%'5i %#x %.1g"              => none
  "%s has %d", "%s"                        => none
  "%*d", "%2$*1$d"                         => none

  "%s has %d", "%d hat %s"                 => wrong_type(1, :string, :signed(:int))
  "%s has %d", "%2$s hat %1$s"             => wrong_type(2, :signed(:int), :string)
  "%d", "%1$d %1$s"                        => wrong_type(1, :signed(:int), :string)
  "%d", "%ld"                              => wrong_type(1, :signed(:int), :signed(:long))
  "%d", "%u"                               => wrong_type(1, :signed(:int), :unsigned(:int))
  "%s", "%S"                               => wrong_type(1, :string, :wide_string)
  "%f", "%Lf"                              => wrong_type(1, :double, :long_double)
  "%d %d", "%*d"                           => wrong_type(1, :signed(:int), :star)

  "", "%s"                                 => :not_passed(1)
  "%d%% done", "%d% fertig"                => :not_passed(2)
  "%s", "%1$s %2147483647$s"               => :not_passed(2147483647)
  "%s has %d", "%2$d"                      => :skipped(1)
  "%s %s %s", "%3$s %1$s"                  => :skipped(2)
  "%1$s %1$d", ""                          => :ambiguous(1)

  "%s", "%.4s"                             => none
  "%.4s", "%.4s"                           => none
  "%1$.4s %1$s %1$.2s", "%s"               => none
  "%.*s", "%2$.*1$s"                       => none
  "%3$.*1$s %3$.*2$s", "%3$.*2$s %3$.*1$s" => none
  "%2$.4s %2$.*1$s", "%2$.*1$s %2$.3s"     => none
  "%2$.*1$s %2$.4s", "%2$.*1$s %2$.3s"     => none
  "%2$.*1$s %2$.4s", "%2$.*1$s %2$.5s"     => :reads_too_far(2)
  "%.4s", "%.5s"                           => :reads_too_far(1)
  "%.4s", "%s"                             => :reads_too_far(1)
  "%.*s", "%*s"                            => :reads_too_far(2)
  "%*.*s", "%3$*2$.*1$s"                   => :reads_too_far(3)

  "%.*s %d", "%2$.*1$s %3$*1$d"            => :pads_by_precision(1)
  "%.*ls %f", "%2$.*1$ls %3$.*1$f"         => :pads_by_precision(1)
  "%.*s %p", "%2$.*1$s %3$.*1$p"           => :pads_by_precision(1)
  "%*.*s", "%3$*2$.*2$s %3$*1$.*2$s"       => :pads_by_precision(2)
  "%.*s %s", "%2$.*1$s %3$.*1$s"           => none
  "%.*s %c", "%2$.*1$s %3$.*1$c"           => none
  "%2$*1$.*1$s %3$d", "%2$.*1$s %3$*1$d"   => none
  "%.*f", "%*f"                            => none
  "%.*c", "%*c"                            => none
  "%*s", "%.*s"                            => none
}
