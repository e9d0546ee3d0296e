import ./odds
import ./paytable { Paytable }

test "wherever an invisible character is, the file is refused or has the same odds" {
  text = "reel ab c ab\nreel ab c # two\nprize 5 ab ab\nprize 2 ab|c *\n"
  hidden = each("\0\u{1a}\u{7f}\u{ad}\u{200b}\u{200d}\u{200e}\u{2060}\u{fe0f}\u{feff}".char_list())
  at = each(0..=text.size)
  damaged = parse("{text[..at]}{hidden}{text[at..]}") catch _ { return }
  expect odds.count(Paytable(damaged)) == odds.count(Paytable(parse(text)))
}

test "an accent can't be written in two ways" {
  expect parse("reel caf\u{e9}\nreel cafe\u{301}") fails Mistake { line_number: some(2), .. }
}

test "symbols that can be told apart may have accents, capitals and any emoji" {
  symbols: List<Text> = [
    "cafe",
    "Cafe",
    "cafe\u{301}",
    "7",
    "7\u{fe0f}\u{20e3}",
    "\u{1f34b}",
    "\u{1f34b}\u{200d}\u{1f7e9}",                                       // a lime
    "\u{1f3f4}\u{e0067}\u{e0062}\u{e0073}\u{e0063}\u{e0074}\u{e007f}",  // Scotland's flag
    "\u{1f3f4}\u{e0067}\u{e0062}\u{e0077}\u{e006c}\u{e0073}\u{e007f}",  // and Wales's
  ]

  expect parse("reel {symbols.join(" ")}\n".repeat(2)).strips == [symbols, symbols]
}

// The plain way to drop a comment. It takes whole words, up to the first that begins with #.
fn words_before_comment(line: Str) -> Text {
  words = unicode.words(line)
  words[..words.find_where(word => word.starts_with("#")) else words.size].join(" ")
}

fn machine_in(text: Str) -> Machine? {
  parse(text) catch _ { return none }
}

fn line_refused(text: Str) -> Int? {
  _ = parse(text) catch mistake { return mistake.line_number }
  none
}

const every_kind_of_line = """
  # two reels
  reel ab c ab a
  reel ab c # no c#

  prize 15 ab ab
  prize 2 ab|c *
  hold 20% 1
  nudge 5% 12
  hopper 30
  """

test "wherever a # is, every word is read whole or its line is refused" {
  at = each(0..=every_kind_of_line.size)
  added = each("#", " #", "\u{3000}#", "\u{200b}#", "\u{e0}#")
  text = "{every_kind_of_line[..at]}{added}{every_kind_of_line[at..]}"
  lines = text.lines().map(line => words_before_comment(line))
  if lines.find_where(line => line.has('#')) is some(index) {
    expect line_refused(text) == index + 1
  } else {
    expect machine_in(text) == machine_in(lines.join("\n"))
  }
}

const blanks = "\u{2800}\u{1d159}\u{fff9}\u{fffa}\u{fffb}\u{115f}\u{1160}\u{3164}\u{ffa0}"
const some_tags = "\u{e0020}\u{e007e}\u{e007f}"

test "wherever a blank is added or replaces a space, its line is refused or it's in a comment" {
  blank = each((blanks + some_tags).char_list())
  for at in 0..=every_kind_of_line.size {
    (before, after) = (every_kind_of_line[..at], every_kind_of_line[at..])
    lines = before.split('\n').list()
    for rest in [after, after.trim_prefix(" ")] {
      text = "{before}{blank}{rest}"
      if lines[lines.size - 1].has('#') {
        expect parse(text) == parse(every_kind_of_line)
      } else {
        expect line_refused(text) == lines.size
      }
    }
  }
}

// Each letter stands for a character: a black flag, a tag, the tag that ends a flag, or another.
test "a symbol may have tags just if they're all in whole flags" {
  var shape = ""
  for _ in 0..each(1..=6) { shape.add(each("F", "t", "e", "x")) }
  var without_flags = copy shape
  for count in 1..shape.size {
    without_flags = without_flags.replace("F{"t".repeat(count)}e", "x")
  }

  symbol = shape.replace("F", "\u{1f3f4}").replace("t", "\u{e0067}").replace("e", "\u{e007f}")
  if without_flags.has('t') or without_flags.has('e') {
    expect line_refused("reel {symbol}") == 1
  } else {
    expect parse("reel {symbol}\nprize 1 {symbol}|{symbol}").strips == [[symbol]]
  }
}

test "a symbol's look keeps the tags of a whole flag, and no others" {
  flag = "\u{1f3f4}\u{e0067}\u{e007f}"
  expect appearance("a\u{e0067}{flag}\u{e007f}") == "a{flag}"
  expect appearance("\u{1f3f4}\u{e0067}") == "\u{1f3f4}"
}

test "the rules are applied in their order, each to the whole file" {
  (invisible, reserved, sharp) = ("reel \u{200b}\n", "reel *\n", "reel C#\n")
  expect line_refused(invisible + reserved + sharp) == 3
  expect line_refused(invisible + reserved) == 2
  expect line_refused("wheel\n" + invisible) == 2
}
