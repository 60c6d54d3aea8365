test is_safe {
  "0"                        => true
  " (n != 1)"                => true
  "!(n == 1) * 1 + 0 - 0"    => true
  "n%10==1 && n%100!=11 ? 0 : n % 10>=2 && (n%100<10 || n/100>20) ? 1 : 2" => true
  "n<=1 ? n ? 0 : 1 : 2"     => true

  ""                         => false
  "EXPRESSION"               => false
  "n = 1"                    => false
  "n & 1"                    => false
  "n n"                      => false
  "n >"                      => false
  "(n != 1"                  => false
  "n != 1)"                  => false
  "n ? 1"                    => false
  "n : 1"                    => false
  "(n ? 1) : 0"              => false

  "n % 0"                    => false
  "n / 000"                  => false
  "10 / n"                   => false
  "n % (1 - 1)"              => false
  "n % !1"                   => false
  "n % 4294967296"           => false
  "n % 18446744073709551616" => false
}

test "a rule that's too deep to evaluate is refused" {
  expect is_safe("n" + "+n".repeat(499))
  expect not is_safe("n" + "+n".repeat(500))
}
