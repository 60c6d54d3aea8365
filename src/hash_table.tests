test size_for {
  0           => 3
  1           => 3
  4           => 11
  12          => 29
  536_870_894 => 1_073_741_789
  536_870_895 => none
}

test "a table has the same slots as msgfmt's, in samples/system_little.mo" {
  expect build([hash_of(""), hash_of("Quit")], 5) == [1, 0, 0, 0, 2]
}

test "keys that collide take the next empty slots that gettext would try" {
  // These start at slot 3, and step by 4 or by 1.
  expect build([3, 3, 10, 3, 10], 7) == [2, 4, 0, 1, 3, 5, 0]
}
