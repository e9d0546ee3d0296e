// An even chance in 4n² spins has a standard error of exactly n.
test "a distance is shown to the nearest tenth, with a sign only if that's below zero" (size: u8) {
  n = 1 + Int(size)
  for off in -2 * n..=2 * n {
    row = comparison_row("a", Integer.from_int(1), Integer.from_int(2), 2 * n * n + off, 4 * n * n)
    tenths = row[3].replace(".", "").to_int() else panic("the distance is a number")
    expect 2 * (tenths * n - 10 * off).abs() <= n
    expect row[3].starts_with("-") == (tenths < 0)
  }
}
