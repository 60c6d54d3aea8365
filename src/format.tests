fn shown(found: Read) -> Text {
  as_type = match found.as_type {
    :signed(length) => length.name
    :unsigned(length) => "u{length.name}"
    else => "{found.as_type}".cut('(').1 else panic("each type's text has its placeholder")
  }

  extent = match found.extent {
    :whole => ""
    :at_most(size) => "<={size}"
    :given_by(argument) => "<=#{argument}"
  }

  "{found.argument}:{as_type.trim_suffix(")")}{extent}"
}

fn summary(format: Str) -> Text {
  found = reads(format) catch fault { return fault.name }
  found.map(shown).join(" ")
}

test summary {
  "no placeholders"           => ""
  "100%% sure: %m, %%d"       => ""
  "%%%d"                      => "1:int"
  "%s has %-+ #0'I12.3d"      => "1:%s 2:int"
  "%2$s, %1$05d, %2$s"        => "2:%s 1:int 2:%s"
  "%i %o %x %X %u"            => "1:int 2:uint 3:uint 4:uint 5:uint"
  "%hhd %hd %ld %lld %qd %Ld" => "1:char 2:short 3:long 4:long_long 5:long_long 6:long_long"
  "%ju %zu %Zu %td"           => "1:uintmax 2:usize 3:usize 4:ptrdiff"
  "%f %lE %g %A %Lf"          => "1:%f 2:%f 3:%f 4:%f 5:%Lf"
  "%c %lc %C %ls %S %p"       => "1:%c 2:%lc 3:%lc 4:%ls 5:%ls 6:%p"
  "%b %#08B %'.3hhb %zB %Lb"  => "1:%b 2:%b 3:%hhb 4:%zb 5:%llb"
  "100% sure"                 => "1:%s"

  // A star's argument comes before the value's.
  "%*.*f"                     => "1:* 2:* 3:%f"
  "%3$*1$.*2$s"               => "1:* 2:* 3:%s<=#2"
  "%.*s %.4s %.s %4s"         => "1:* 2:%s<=#1 3:%s<=4 4:%s<=0 5:%s"

  "100%"                      => "malformed"
  "%1$"                       => "malformed"
  "%y"                        => "malformed"
  "%5%"                       => "malformed"
  "%hs"                       => "malformed"
  "%llf"                      => "malformed"
  "%lll d"                    => "malformed"
  "%$s"                       => "malformed"
  "%*5d"                      => "malformed"
  "%é"                        => "malformed"
  "%1$s %d"                   => "mixed_numbering"
  "%s %2$d"                   => "mixed_numbering"
  "%1$*d"                     => "mixed_numbering"
  "%*1$d"                     => "mixed_numbering"
  "%0$s"                      => "bad_number"
  "%4095.4095d %.2147483647s" => "1:int 2:%s<=2147483647"
  "%4096s"                    => "too_wide"
  "%.4096f"                   => "too_wide"
  "%2147483648d"              => "bad_number"
  "%.99999999999999999999f"   => "bad_number"
  "%4294967297$s"             => "bad_number"
  "%n"                        => "writes_memory"
  "%.4096b"                   => "too_wide"
  "%1$qB"                     => "numbered_quad"
  "%<PRIb8>"                  => "system_macro"
  "%1$hhn"                    => "writes_memory"

  "%5<PRIu64> %<PRIi8>"       => "1:%<PRIu64> 2:%<PRId8>"
  "%2$#0*1$.3<PRIXFAST16>"    => "1:* 2:%<PRIuFAST16>"
  "%<PRIoPTR>> %%<PRIdMAX>"   => "1:%<PRIuPTR>"
  "%.4096<PRIu64>"            => "too_wide"
  "%s %2$<PRIu64>"            => "mixed_numbering"
  "%<PRI>"                    => "system_macro"
  "%<PRIu>"                   => "system_macro"
  "%<PRIn8>"                  => "system_macro"
  "%<PRIu08>"                 => "system_macro"
  "%<PRIuFASTMAX>"            => "system_macro"
  "%<SCNu64>"                 => "malformed"

  // %m takes no argument, so it goes with either kind of numbering.
  "%#m %s %-20.5000m %d"      => "1:%s 2:int"
  "%4095m %1$s"               => "1:%s"
  "%4096m"                    => "too_wide"
  "%*m"                       => "errno_argument"
  "%.*1$m"                    => "errno_argument"
  "%1$m"                      => "errno_argument"
  "%s %1$m"                   => "mixed_numbering"
  "%lm"                       => "malformed"
}

fn cut(format: Str) -> Text {
  template = cut_at_macros(format, 0)
  pieces = template.pieces.flat_map(piece => concat([piece.text, "[", piece.name, "]"]))
  (pieces + template.tail).utf8_lossy()
}

test cut {
  "%<PRIu64>%<PRIXPTR>"             => "%[PRIu64]%[PRIXPTR]"
  "%3$-+ #0'I*1$.*2$<PRId8> B"      => "%3$-+ #0'I*1$.*2$[PRId8] B"
  "%%<PRIu8> %%%<PRIu8> %%5<PRIu8>" => "%%<PRIu8> %%%[PRIu8] %%5<PRIu8>"
  "<PRIu8> %d<PRIu8> %m<PRIu8>"     => "<PRIu8> %d<PRIu8> %m<PRIu8>"
  "%<PRIu8><PRIu8>"                 => "%[PRIu8]<PRIu8>"
}

const fragments: List<Text> = ["", "%", "1$", "*", ".", "0", " ", "l", "d", "m", "<PRIu64>"]

// Every valid format of up to five fragments after a %.
fn short_formats() -> List<Text> {
  var formats: List<Text> = ["%"]
  for _ in 0..5 {
    formats = Set.of(formats.flat_map(start => fragments.map(next => "{start}{next}"))).keys()
  }

  formats.filter(format => (parse(format).1 is none) catch _ { false })
}

test "expanding a format's macros changes their types, and nothing else that it reads" {
  for format in short_formats() {
    template = cut_at_macros(format, 0)
    expect template.pieces.size == reads(format).count(found => found.as_type is :macro(_))
    for length in Length.all {
      pieces = template.pieces.flat_map(piece => concat([piece.text, length.letters, "u"]))
      expected = reads(format).map(found => if found.as_type is :macro(_) {
        Read { ..found, as_type: :unsigned(length) }
      } else {
        found
      })

      expect reads(pieces + template.tail) == expected
    }
  }
}
