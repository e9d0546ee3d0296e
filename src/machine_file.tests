import ./odds
import ./paytable { Paytable }

test "reads every kind of line, in any order" {
  text = """
    prize 5 a|b *  # A comment.

    reel a b a
    hopper 30
    reel\tb c\r
    hold 25% 1
    nudge 100% 3
    """

  expect parse(text) == Machine {
    strips: [["a", "b", "a"], ["b", "c"]],
    prizes: [Prize { tokens: 5, patterns: [:one_of(["a", "b"]), :anything] }],
    holds: Feature { chance: 25, most: 1 },
    nudges: Feature { chance: 100, most: 3 },
    hopper_capacity: 30,
  }
}

test "only a reel is required, and a byte-order mark is skipped" {
  expect parse("\u{feff}reel a") == Machine { strips: [["a"]], prizes: [] }
  expect parse("# Nothing yet.") fails Mistake { line_number: none, problem: :no_reels }
}

// Returns what's wrong with a line that's added to a good machine.
fn problem_with(line: Str) -> Problem? {
  _ = parse("reel a b\nreel a c\n{line}") catch mistake {
    expect mistake.line_number == 2 + line.lines().size
    return mistake.problem
  }

  none
}

test "each mistake is named, with its line" {
  expect problem_with("wheel a") == :unknown_keyword("wheel")
  expect problem_with("reel") == :empty_reel
  expect problem_with("reel a *") == :reserved_symbol("*")
  expect problem_with("reel a|b") == :reserved_symbol("a|b")
  expect problem_with(each("prize", "prize 0 a a", "prize -1 a a", "prize a a")) == :bad_prize
  expect problem_with("prize 9223372036854775808 a a") == :bad_prize
  expect problem_with(each("prize 1 a", "prize 1 a a a")) == :wrong_pattern_count(2)
  expect problem_with("prize 1 a|z a") == :unknown_symbol("z")
  expect problem_with("prize 1 a| a") == :unknown_symbol("")
  expect problem_with("hold 10% 2") == :holds_every_reel
  expect problem_with("hold 10% 1\nhold 10% 1") == :repeated("hold")
  expect problem_with(each("hopper", "hopper 0", "hopper 1 2")) == :bad_hopper
}

test "holds and nudges need a chance and a count" {
  keyword = each("hold", "nudge")
  values = each("", "10%", "10 1", "101% 1", "10% 0", "1.5% 1", "10% 1 1")
  expect problem_with("{keyword} {values}") == :bad_feature(keyword)
}

const orchard: [u8] = embed "../machines/orchard.reels"

test "a damaged file is read or refused, without a panic" (position: u16, new_byte: u8?) {
  var bytes = copy orchard
  index = Int(position) % bytes.size
  if new_byte is some(byte) { bytes[index] = byte } else { bytes.truncate(index) }
  _ = parse(bytes.utf8_lossy()) catch _ { return }
}

test "a no-break space parts two symbols" {
  expect parse("reel a b\u{a0}c").strips == [["a", "b", "c"]]
}

test "a carriage return ends a line, and its comment" {
  expect parse("reel a b\rreel a c # last\rprize 3 a a") == parse("reel a b\nreel a c\nprize 3 a a")
}

test "every kind of space and line break gives the same machine and line numbers" {
  space = each(
    "\t \u{a0}\u{1680}\u{2000}\u{2003}\u{2007}\u{2009}\u{200a}\u{202f}\u{205f}\u{3000}".char_list()
  )

  line_break = each("\n", "\r\n", "\r", "\u{b}", "\u{c}", "\u{85}", "\u{2028}", "\u{2029}")
  text = orchard.utf8_lossy()
  respaced = text.replace(" ", "{space}").replace("\n", line_break)
  expect parse(respaced) == parse(text)
  expect parse(respaced + "reel") fails Mistake { line_number: 21, problem: :empty_reel }
}

test "wherever an invisible character is, the file is refused or has the same odds" {
  text = "reel ab c ab\nreel ab c # two\nprize 5 ab ab\nprize 2 ab|c *\n"
  hidden = each("\0\u{1a}\u{7f}\u{ad}\u{200b}\u{200d}\u{200e}\u{2060}\u{fe0f}\u{feff}".char_list())
  at = each(0..=text.size)
  damaged = parse("{text[..at]}{hidden}{text[at..]}") catch _ { return }
  expect odds.count(Paytable(damaged)) == odds.count(Paytable(parse(text)))
}

test "an accent can't be written in two ways" {
  expect parse("reel caf\u{e9}\nreel cafe\u{301}") fails Mistake { line_number: some(2), .. }
}

test "symbols that can be told apart may have accents, capitals and any emoji" {
  symbols: List<Text> = [
    "cafe",
    "Cafe",
    "cafe\u{301}",
    "7",
    "7\u{fe0f}\u{20e3}",
    "\u{1f34b}",
    "\u{1f34b}\u{200d}\u{1f7e9}",                                       // a lime
    "\u{1f3f4}\u{e0067}\u{e0062}\u{e0073}\u{e0063}\u{e0074}\u{e007f}",  // Scotland's flag
    "\u{1f3f4}\u{e0067}\u{e0062}\u{e0077}\u{e006c}\u{e0073}\u{e007f}",  // and Wales's
  ]

  expect parse("reel {symbols.join(" ")}\n".repeat(2)).strips == [symbols, symbols]
}

// The plain way to drop a comment. It takes whole words, up to the first that begins with #.
fn words_before_comment(line: Str) -> Text {
  words = unicode.words(line)
  words[..words.find_where(word => word.starts_with("#")) else words.size].join(" ")
}

fn machine_in(text: Str) -> Machine? {
  parse(text) catch _ { return none }
}

fn line_refused(text: Str) -> Int? {
  _ = parse(text) catch mistake { return mistake.line_number }
  none
}

const every_kind_of_line = """
  # two reels
  reel ab c ab a
  reel ab c # no c#

  prize 15 ab ab
  prize 2 ab|c *
  hold 20% 1
  nudge 5% 12
  hopper 30
  """

test "wherever a # is, every word is read whole or its line is refused" {
  at = each(0..=every_kind_of_line.size)
  added = each("#", " #", "\u{3000}#", "\u{200b}#", "\u{e0}#")
  text = "{every_kind_of_line[..at]}{added}{every_kind_of_line[at..]}"
  lines = text.lines().map(line => words_before_comment(line))
  if lines.find_where(line => line.has('#')) is some(index) {
    expect line_refused(text) == index + 1
  } else {
    expect machine_in(text) == machine_in(lines.join("\n"))
  }
}

const blanks = "\u{2800}\u{1d159}\u{fff9}\u{fffa}\u{fffb}\u{115f}\u{1160}\u{3164}\u{ffa0}"
const some_tags = "\u{e0020}\u{e007e}\u{e007f}"

test "wherever a blank is added or replaces a space, its line is refused or it's in a comment" {
  blank = each((blanks + some_tags).char_list())
  for at in 0..=every_kind_of_line.size {
    (before, after) = (every_kind_of_line[..at], every_kind_of_line[at..])
    lines = before.split('\n').list()
    for rest in [after, after.trim_prefix(" ")] {
      text = "{before}{blank}{rest}"
      if lines[lines.size - 1].has('#') {
        expect parse(text) == parse(every_kind_of_line)
      } else {
        expect line_refused(text) == lines.size
      }
    }
  }
}

// Each letter stands for a character: a black flag, a tag, the tag that ends a flag, or another.
test "a symbol may have tags just if they're all in whole flags" {
  var shape = ""
  for _ in 0..each(1..=6) { shape.add(each("F", "t", "e", "x")) }
  var without_flags = copy shape
  for count in 1..shape.size {
    without_flags = without_flags.replace("F{"t".repeat(count)}e", "x")
  }

  symbol = shape.replace("F", "\u{1f3f4}").replace("t", "\u{e0067}").replace("e", "\u{e007f}")
  if without_flags.has('t') or without_flags.has('e') {
    expect line_refused("reel {symbol}") == 1
  } else {
    expect parse("reel {symbol}\nprize 1 {symbol}|{symbol}").strips == [[symbol]]
  }
}
