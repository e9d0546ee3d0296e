// The rules for the characters of a word. `parse` applies them in this order, each to the whole
// file, and that decides which of several mistakes is reported:
// 1. No word has a blank character or a #.
// 2. No symbol on a reel is one that prizes reserve.
// 3. No symbol on a reel is invisible, or looks just like another.
part of machine_file

fn check_word(word: Str) {
  // This comes first, since a blank before a # looks like the space that a comment needs.
  each_char(word.cut('#').0, (c, is_in_flag) => {
    if is_blank(c) and not is_in_flag { fail Problem.blank_in_word(c) }
  })

  // Nothing can tell whether this is a sharp, as in C#, or the start of a comment.
  if word.has('#') { fail Problem.hash_in_word }
}

// These show as a space or as nothing, but don't part two words.
fn is_blank(c: Char) -> Bool {
  is_filler = c is '\u{115f}' | '\u{1160}' | '\u{3164}' | '\u{ffa0}'
  is_filler or is_tag(c) or c is '\u{2800}' | '\u{1d159}' | '\u{fff9}'..='\u{fffb}'
}

fn is_reserved(symbol: Str) -> Bool { symbol == "*" or symbol.has('|') }

// Refuses symbols that would change the odds in a way that the file's reader can't see.
fn check_spellings(reel_lines: [Line]) {
  var spellings = Map<Text, Text>()
  for line in reel_lines {
    for stop, symbol in line.values {
      look = appearance(symbol)
      if look.is_empty() { fail line.mistake(:invisible_symbol(stop + 1)) }
      if spellings.get_or_insert(look, symbol) != symbol { fail line.mistake(:look_alikes(look)) }
    }
  }
}

fn appearance(symbol: Str) -> Text {
  var seen = ""
  each_char(symbol, (c, is_in_flag) => {
    if is_in_flag or not is_invisible(c) { seen.push_char(c) }
  })

  unicode.nfc(seen)
}

fn is_invisible(c: Char) -> Bool { c.is_unsafe_to_print() or unicode.is_default_ignorable(c) }

// A whole flag is a black flag, one or more tags that say which it shows, and the tag that ends it.
// Anywhere else, a tag shows as nothing.
const black_flag = '\u{1f3f4}'
const end_of_flag = '\u{e007f}'

fn is_tag(c: Char) -> Bool { '\u{e0020}' <= c <= end_of_flag }

// Calls `visit` with each character, and whether it's part of a whole flag.
inline fn each_char<E>(word: Str, visit: fn(Char, Bool) fails E) {
  var at = 0, flag_end = 0
  for c in word.chars {
    next = at + c.utf8_size()
    if c == black_flag and size_of_flag_tags(word[next..]) is some(size) { flag_end = next + size }
    visit(c, at < flag_end)
    at = next
  }
}

// Takes what follows a black flag. Returns the bytes of its tags, if they make that a whole flag.
fn size_of_flag_tags(text: Str) -> Int? {
  (tags, rest) = unicode.split_prefix_where(text, c => is_tag(c) and c != end_of_flag)
  if tags.is_empty() or not rest.starts_with("{end_of_flag}") { return none }
  tags.size + end_of_flag.utf8_size()
}
