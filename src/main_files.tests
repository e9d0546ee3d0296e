// The command, on machines' files with mistakes or unusual symbols.
import server/scenarios { CommandResult }
import ./main { refusal, run }

fn blank_refusal(line_number: Int, code: Str) -> CommandResult {
  refusal("m:{line_number}: this line has the blank character U+{code}, so type it again")
}

test "a missing file is refused" with scenarios {
  expect run("", "x") == refusal("\"x\": no such file or folder")
}

test "an empty file is refused" with scenarios {
  expect run("", "m") == refusal("m: a machine needs at least one reel line")
}

test "a mistake is reported with its file and line" with scenarios {
  expect run("reel a\nprize 2 b", "m") == refusal("m:2: \"b\" isn't on any reel")
}

test "a misspelled symbol in a prize is refused, even after a good prize" with scenarios {
  expect run("reel bar bell\nreel bar bell\nprize 3 bar bar\nprize 2 bel bell\n", "m --spins 0")
    == refusal("m:4: \"bel\" isn't on any reel")
}

test "a # straight after part of a word is refused" with scenarios {
  message = "a symbol can't contain #, and a comment needs a space before it"
  expect run("reel C C# D D# E\nprize 4 C#\n", "m --spins 0") == refusal("m:1: {message}")
  expect run("reel a b\nprize 1 a\n\nhopper 30# a small one\n", "m --spins 0")
    == refusal("m:4: {message}")
}

test "a comment may follow a byte-order mark or any space, and hold anything" with scenarios {
  scale = """
    \u{feff}#The scale, without C# or D#
    reel C D E\t#three notes
    reel C D\u{a0}## two\u{2800}notes
    prize 4 C C #

    """

  stdout = """
    EXACT ODDS, without holds or nudges
    Prize      Pays  Ways  One in    Return
    C C           4     1    6.00  66.6667%
    Any prize           1    6.00  66.6667%
    Equally likely outcomes: 6
    Tokens paid per token played: 4 / 6

    """

  expect run(scale, "m --spins 0") == CommandResult { stdout }
}

test "a blank character is refused, with its code" with scenarios {
  (strip, code) = each(
    ("bar bar\u{e007f} x", "E007F"),
    ("bar bar\u{2800} x", "2800"),
    ("bar \u{e007f} x", "E007F"),
    ("bar \u{2800} x", "2800"),
    ("bar bar\u{2800}x", "2800"),
    ("bar bar\u{3164}x", "3164"),
  )

  expect run("reel {strip}\nprize 1 bar\n", "m --spins 0") == blank_refusal(1, code)
  expect run("reel bar x\nreel {strip}\nprize 1 bar bar\n", "m --spins 0") == blank_refusal(2, code)
}

test "a blank character is reported before any other mistake" with scenarios {
  expect run("wheel a b\nreel a b\u{2800}# two stops\nreel C C#\n", "m --spins 0")
    == blank_refusal(2, "2800")
}

test "a symbol with a zero-width space isn't taken for a different one" with scenarios {
  expect run("reel bar bell bar\u{200b}\nprize 3 bar", "m --spins 0")
    == refusal("m:1: \"bar\" is written in two ways that look alike, so type each of them again")
}

test "a zero-width space by itself isn't taken for a stop" with scenarios {
  expect run("reel bar \u{200b} bell\nprize 3 bar", "m --spins 0")
    == refusal("m:1: symbol 2 of this reel is invisible")
}

test "an accent that's written in two ways is refused on the later line" with scenarios {
  message = "\"caf\u{e9}\" is written in two ways that look alike, so type each of them again"
  expect run("reel caf\u{e9} tea\nreel cafe\u{301} tea\nprize 3 tea tea\n", "m --spins 0")
    == refusal("m:2: {message}")
}

test "flags, Braille letters and capitals make good symbols" with scenarios {
  scotland = "\u{1f3f4}\u{e0067}\u{e0062}\u{e0073}\u{e0063}\u{e0074}\u{e007f}"
  wales = "\u{1f3f4}\u{e0067}\u{e0062}\u{e0077}\u{e006c}\u{e0073}\u{e007f}"
  flags = "reel {scotland} {wales} {scotland} \u{1f3f4} \u{2801} bar Bar x\nprize 2 bar\n"
  stdout = """
    EXACT ODDS, without holds or nudges
    Prize      Pays  Ways  One in    Return
    bar           2     1    8.00  25.0000%
    Any prize           1    8.00  25.0000%
    Equally likely outcomes: 8
    Tokens paid per token played: 2 / 8

    """

  expect run(flags, "m --spins 0") == CommandResult { stdout }
}
