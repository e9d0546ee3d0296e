import ./sample_machines { orchard }

test "reads every kind of line, in any order" {
  text = """
    prize 5 a|b *  # A comment.

    reel a b a
    hopper 30
    reel\tb c\r
    hold 25% 1
    nudge 100% 3
    """

  expect parse(text) == Machine {
    strips: [["a", "b", "a"], ["b", "c"]],
    prizes: [Prize { tokens: 5, patterns: [:one_of(["a", "b"]), :anything] }],
    holds: Feature { chance: 25, most: 1 },
    nudges: Feature { chance: 100, most: 3 },
    hopper_capacity: 30,
  }
}

test "only a reel is required, and a byte-order mark is skipped" {
  expect parse("\u{feff}reel a") == Machine { strips: [["a"]], prizes: [] }
  expect parse("# Nothing yet.") fails Mistake { line_number: none, problem: :no_reels }
}

// Returns what's wrong with a line that's added to a good machine.
fn problem_with(line: Str) -> Problem? {
  _ = parse("reel a b\nreel a c\n{line}") catch mistake {
    expect mistake.line_number == 2 + line.lines().size
    return mistake.problem
  }

  none
}

test "each mistake is named, with its line" {
  expect problem_with("wheel a") == :unknown_keyword("wheel")
  expect problem_with("reel") == :empty_reel
  expect problem_with("reel a *") == :reserved_symbol("*")
  expect problem_with("reel a|b") == :reserved_symbol("a|b")
  expect problem_with(each("prize", "prize 0 a a", "prize -1 a a", "prize a a")) == :bad_prize
  expect problem_with("prize 9223372036854775808 a a") == :bad_prize
  expect problem_with(each("prize 1 a", "prize 1 a a a")) == :wrong_pattern_count(2)
  expect problem_with("prize 1 a|z a") == :unknown_symbol("z")
  expect problem_with("prize 1 a| a") == :unknown_symbol("")
  expect problem_with("hold 10% 2") == :holds_every_reel
  expect problem_with("hold 10% 1\nhold 10% 1") == :repeated("hold")
  expect problem_with(each("hopper", "hopper 0", "hopper 1 2")) == :bad_hopper
}

test "holds and nudges need a chance and a count" {
  keyword = each("hold", "nudge")
  values = each("", "10%", "10 1", "101% 1", "10% 0", "1.5% 1", "10% 1 1")
  expect problem_with("{keyword} {values}") == :bad_feature(keyword)
}

test "a damaged file is read or refused, without a panic" (position: u16, new_byte: u8?) {
  var bytes = copy orchard.bytes
  index = Int(position) % bytes.size
  if new_byte is some(byte) { bytes[index] = byte } else { bytes.truncate(index) }
  _ = parse(bytes.utf8_lossy()) catch _ { return }
}

test "a no-break space parts two symbols" {
  expect parse("reel a b\u{a0}c").strips == [["a", "b", "c"]]
}

test "a carriage return ends a line, and its comment" {
  expect parse("reel a b\rreel a c # last\rprize 3 a a") == parse("reel a b\nreel a c\nprize 3 a a")
}

test "every kind of space and line break gives the same machine and line numbers" {
  space = each(
    "\t \u{a0}\u{1680}\u{2000}\u{2003}\u{2007}\u{2009}\u{200a}\u{202f}\u{205f}\u{3000}".char_list()
  )

  line_break = each("\n", "\r\n", "\r", "\u{b}", "\u{c}", "\u{85}", "\u{2028}", "\u{2029}")
  respaced = orchard.replace(" ", "{space}").replace("\n", line_break)
  expect parse(respaced) == parse(orchard)
  expect parse(respaced + "reel") fails Mistake { line_number: 21, problem: :empty_reel }
}
