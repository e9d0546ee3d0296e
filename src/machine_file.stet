// Reads a machine from text, in the format that README.md describes. The rules for the characters
// of a word are in its part, `spelling`.
part spelling

import unicode
import ./machine { Feature, Machine, Pattern, Percent, Positive, Prize, Strip }

pub type Problem =
  | hash_in_word
  | blank_in_word(Char)
  | unknown_keyword(Text)
  | repeated(keyword: Text)
  | no_reels
  | empty_reel
  | reserved_symbol(Text)
  | invisible_symbol(position: Int)
  | look_alikes(Text)
  | bad_prize
  | wrong_pattern_count(reel_count: Int)
  | unknown_symbol(Text)
  | bad_feature(keyword: Text)
  | holds_every_reel
  | bad_hopper

pub fn Problem.message(self) -> Text {
  match self {
    :hash_in_word => "a symbol can't contain #, and a comment needs a space before it"
    :blank_in_word(blank) =>
      "this line has the blank character U+{Int(blank).hex(4).upper_ascii()}, so type it again"
    :unknown_keyword(word) => "expected reel, prize, hold, nudge or hopper, but found \"{word}\""
    :repeated(keyword) => "there's already a {keyword} line"
    :no_reels => "a machine needs at least one reel line"
    :empty_reel => "a reel needs at least one symbol"
    :reserved_symbol(symbol) => "\"{symbol}\" can't be a symbol, since prizes use * and |"
    :invisible_symbol(position) => "symbol {position} of this reel is invisible"
    :look_alikes(symbol) =>
      "\"{symbol}\" is written in two ways that look alike, so type each of them again"
    :bad_prize => "a prize begins with the tokens that it pays, which is a whole number from 1"
    :wrong_pattern_count(count) => "a prize needs {count.with_noun("symbol")}, one for each reel"
    :unknown_symbol(symbol) => "\"{symbol}\" isn't on any reel"
    :bad_feature(keyword) =>
      "expected a chance up to 100% and a count from 1, as in {keyword} 25% 2"
    :holds_every_reel => "a hold has to leave at least one reel to spin"
    :bad_hopper => "expected how many tokens the hopper takes, which is a whole number from 1"
  }
}

// The line number is none for a problem with the file as a whole.
pub data Mistake { line_number: Int?, problem: Problem }

// A line that isn't blank, split into words and without its comment.
type Line { number: Int, keyword: Text, values: List<Text> }

fn Line.mistake(self, take problem: Problem) -> Mistake {
  Mistake { line_number: @number, problem }
}

pub fn parse(text: Str) -> Machine {
  lines = split_lines(text)

  // The other lines are checked against the reels, wherever in the file those are.
  reel_lines = lines.filter(line => line.keyword == "reel")
  strips = reel_lines.map(line => parse_strip(line))
  check_spellings(reel_lines)
  var prizes = List<Prize>(), holds: Feature? = none, nudges: Feature? = none
  var hopper_capacity: Positive? = none
  if strips.is_empty() { fail Mistake { line_number: none, problem: :no_reels } }

  for line in lines {
    match line.keyword {
      "reel" => {}
      "prize" => prizes.push(parse_prize(line, strips))
      "hold" => set_once(edit holds, parse_holds(line, strips.size), line)
      "nudge" => set_once(edit nudges, parse_feature(line), line)
      "hopper" => set_once(edit hopper_capacity, parse_hopper(line), line)
      else => fail line.mistake(:unknown_keyword(line.keyword))
    }
  }

  Machine {
    strips,
    prizes,
    holds: holds else machine.no_feature,
    nudges: nudges else machine.no_feature,
    hopper_capacity: hopper_capacity else machine.default_hopper_capacity,
  }
}

fn split_lines(text: Str) -> List<Line> {
  var lines = List<Line>()
  contents = text.trim_prefix("\u{feff}").replace("\r\n", "\n")
  for index, line in unicode.split_where(contents, is_line_break) {
    words = split_words(line) catch problem { fail Mistake { line_number: index + 1, problem } }
    keyword = words.first() else continue
    lines.push(Line { number: index + 1, keyword, values: copy words[1..] })
  }

  lines
}

// Returns the words before a line's comment.
fn split_words(line: Str) -> List<Text> {
  var words = List<Text>()
  for word in unicode.words(line) {
    if word.starts_with("#") { break }
    check_word(word)
    words.push(word)
  }

  words
}

fn is_line_break(c: Char) -> Bool { c is '\n'..='\r' | '\u{85}' | '\u{2028}' | '\u{2029}' }

fn set_once<T>(edit setting: T?, take value: T, line: Line) {
  if setting is not none { fail line.mistake(:repeated(line.keyword)) }
  setting = value
}

fn parse_strip(line: Line) -> Strip {
  for symbol in line.values {
    if is_reserved(symbol) { fail line.mistake(:reserved_symbol(symbol)) }
  }

  Strip.of(line.values) else fail line.mistake(:empty_reel)
}

fn parse_prize(line: Line, strips: [Strip]) -> Prize {
  amount = line.values.first() else fail line.mistake(:bad_prize)
  tokens = parse_positive(amount) else fail line.mistake(:bad_prize)
  words = line.values[1..]
  if words.size != strips.size { fail line.mistake(:wrong_pattern_count(strips.size)) }
  Prize { tokens, patterns: words.map(word => parse_pattern(word, line, strips)) }
}

fn parse_pattern(word: Str, line: Line, strips: [Strip]) -> Pattern {
  if word == "*" { return :anything }
  symbols: List<Text> = word.split('|').map(symbol => copy symbol)
  for symbol in symbols {
    if not strips.any(strip => strip.has(symbol)) { fail line.mistake(:unknown_symbol(symbol)) }
  }

  :one_of(symbols)
}

fn parse_holds(line: Line, reel_count: Int) -> Feature {
  holds = parse_feature(line)
  if holds.most >= reel_count { fail line.mistake(:holds_every_reel) }
  holds
}

fn parse_feature(line: Line) -> Feature {
  if line.values is [percent, count]
      and parse_percent(percent) is some(chance)
      and parse_positive(count) is some(most) {
    return Feature { chance, most }
  }

  fail line.mistake(:bad_feature(line.keyword))
}

fn parse_hopper(line: Line) -> Positive {
  [count] = line.values else fail line.mistake(:bad_hopper)
  parse_positive(count) else fail line.mistake(:bad_hopper)
}

fn parse_percent(word: Str) -> Percent? {
  digits = try word.strip_suffix("%")
  Percent.of(try digits.parse_digits(10))
}

fn parse_positive(word: Str) -> Positive? { Positive.of(try word.parse_digits(10)) }
