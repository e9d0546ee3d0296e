// A machine's design: its symbol strips, its prizes, and its rules for holds and nudges.

pub type Count = Int where it >= 0
pub type Positive = Int where it >= 1
pub type Percent = Int where 0 <= it <= 100

// The symbols on a reel, in the order that they reach the pay line. An index into it is a "stop".
pub type Strip = List<Text> where it.size >= 1

// What a prize asks of one reel.
pub type Pattern = anything | one_of(List<Text>)

pub fn Pattern.fits(self, symbol: Str) -> Bool {
  match self {
    :anything => true
    :one_of(symbols) => symbols.any(wanted => wanted == symbol)
  }
}

pub data Prize { tokens: Positive, patterns: List<Pattern> }

// Holds or nudges: how often they're offered, and the most reels or nudges that an offer is for.
pub data Feature { chance: Percent, most: Count }

pub fn Feature.most_offered(self) -> Count {
  if @chance == 0 { 0 } else { @most }
}

pub const no_feature = Feature { chance: 0, most: 0 }

pub data Machine {
  strips: List<Strip>,
  prizes: List<Prize>,
  holds: Feature = no_feature,
  nudges: Feature = no_feature,
  hopper_capacity: Positive = default_hopper_capacity,
} where every prize in prizes { prize.patterns.size == strips.size }

pub const default_hopper_capacity = 500
