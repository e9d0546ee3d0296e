// Why `Moves.plan` is right, a reel at a time, though its arithmetic wraps.
part of moves

proof fn fraction_gives_remainder(symbols: Int, stops: Int, reciprocal: Int) {
  require 0 <= symbols < 1 << 24, 1 <= stops <= max_stops
  require reciprocal == (1 << 32).ceil_div(stops) % (1 << 32)
  claim symbols * reciprocal % (1 << 32) * stops / (1 << 32) == symbols % stops

  if stops > 1 {
    excess = reciprocal * stops - (1 << 32)
    fraction = symbols / stops * excess + symbols % stops * reciprocal

    // The reciprocal was rounded up.
    prove 0 <= excess < stops
    prove 0 <= symbols * excess < 1 << 32

    // The product is the whole turns and then the fraction.
    prove symbols * reciprocal == symbols / stops * (1 << 32) + fraction

    // Scaled to the reel, that's the remainder and a little more.
    prove fraction * stops == symbols % stops * (1 << 32) + symbols * excess

    // So the fraction is the product's low half, and the excess is too small to carry out of it.
    prove symbols * reciprocal % (1 << 32) == fraction
  }
}

// The most that `fewest` can be after some reels.
spec fn most_after(reels: Int) -> Int { shortest_spin + reels * (max_stops + stagger) }

spec fn is_shortest_spin(circle: Circle, from: Int, to: Int, fewest: Int, spun: Int) -> Bool {
  opaque

  is_in_range =
    from < max_stops and to < max_stops and shortest_spin <= fewest <= most_after(max_reels)
  not is_in_range
    or (fewest <= spun < fewest + circle.stops and is_spin(circle.stops, from, to, spun))
}

// What one lane does for one reel.
spec fn is_next_move(
  circle: Circle,
  reel: Int,
  before: Line,
  drawn: Line,
  presses: Presses,
  fewest: Int,
  turned: Int,
  next_fewest: Int,
) -> Bool {
  opaque

  if is_held(presses, reel) { return turned == 0 and next_fewest == fewest }
  if fewest < shortest_spin or fewest > most_after(max_reels) { return true }
  spun = next_fewest - stagger
  turned == spun + byte(presses, reel)
    and is_shortest_spin(circle, byte(before, reel), byte(drawn, reel), fewest, spun)
}

// Whether a lane has the moves of its first reels.
spec fn has_moves(
  circles: [Circle],
  reels: Int,
  before: Line,
  drawn: Line,
  presses: Presses,
  symbols: Symbols,
  fewest: Int,
) -> Bool {
  opaque

  shortest_spin <= fewest <= most_after(reels)
    and reels <= circles.size
    and every reel in 0..max_reels {
      if reel >= reels or is_held(presses, reel) {
        symbols.count(reel) == 0
      } else {
        spun = symbols.count(reel) - byte(presses, reel)
        spun <= fewest - stagger
          and is_spin(circles[reel].stops, byte(before, reel), byte(drawn, reel), spun)
      }
    }
}

spec fn with_move(symbols: Symbols, reel: ReelIndex, turned: u64) -> Symbols {
  if reel < 4 {
    Symbols { ..symbols, first_four: symbols.first_four | (turned <<% (16 * reel)) }
  } else {
    Symbols { ..symbols, last_four: symbols.last_four | (turned <<% (16 * (reel - 4))) }
  }
}

proof fn packs_move(symbols: Symbols, reel: ReelIndex, turned: u64) {
  require symbols.count(reel) == 0, turned <= 0xffff
  claim every each in 0..max_reels {
    with_move(symbols, reel, turned).count(each)
      == if each == reel { Int(turned) } else { symbols.count(each) }
  }
}

proof fn adds_move(
  circles: [Circle],
  reel: ReelIndex,
  before: Line,
  drawn: Line,
  presses: Presses,
  symbols: Symbols,
  fewest: Int,
  turned: u64,
  next_fewest: Int,
) {
  require reel < circles.size, has_moves(circles, reel, before, drawn, presses, symbols, fewest)
  require is_next_move(
    circles[reel],
    reel,
    before,
    drawn,
    presses,
    fewest,
    Int(turned),
    next_fewest,
  )
  claim has_moves(
    circles,
    reel + 1,
    before,
    drawn,
    presses,
    with_move(symbols, reel, turned),
    next_fewest,
  )

  packs_move(symbols, reel, turned)
}

proof fn has_all_moves(
  circles: [Circle],
  before: Line,
  drawn: Line,
  presses: Presses,
  symbols: Symbols,
  fewest: Int,
  duration: Int,
) {
  require circles.size <= max_reels,
    has_moves(circles, circles.size, before, drawn, presses, symbols, fewest)
  require if stagger <= fewest <= move_limit { duration == time_taken(fewest - stagger, presses) }
  claim are_moves_for(stop_counts_of(circles), before, drawn, presses, symbols, duration)
}
