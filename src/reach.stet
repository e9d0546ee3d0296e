// The kinds that nudges can bring up on one reel.
import ./grid { Kind }
import ./machine { Count }

// The fewest nudges that bring up a kind. Any more would only be wasted.
pub data Move { nudges: Int, kind: Kind }

// The moves from a stop, from staying there to the farthest, and how many stops have just those.
pub data Outlook { moves: List<Move>, stop_count: Int }

pub type Reach {
  pub readonly outlooks: List<Outlook> = [],
  pub readonly farthest: Int = 0,  // the most nudges of any move
  outlook_indexes: List<Int>,      // by stop
}

pub fn Reach.new(kinds: [Kind], most_nudges: Count) -> Reach {
  var reach = Reach { outlook_indexes: List.filled(kinds.size, 0) }
  var moves = List<Move>(), indexes = Map<List<Move>, Int>()

  // The strip is a loop, so the last stop's moves need the first one's.
  for kind in reverse kinds { moves = one_stop_earlier(moves, kind, most_nudges) }
  for stop, kind in reverse kinds {
    moves = one_stop_earlier(moves, kind, most_nudges)
    index = indexes.get_or_insert(moves, reach.outlooks.size)
    if index == reach.outlooks.size { reach.outlooks.push(Outlook { moves, stop_count: 0 }) }
    reach.outlooks[index].stop_count += 1
    reach.outlook_indexes[stop] = index
    reach.farthest = max(reach.farthest, moves[moves.size - 1].nudges)
  }

  reach
}

// Returns the moves from a stop of this kind, given those from the next stop.
fn one_stop_earlier(later: [Move], kind: Kind, most_nudges: Count) -> List<Move> {
  var moves: List<Move> = [Move { nudges: 0, kind }]
  for move in later {
    if move.kind != kind and move.nudges < most_nudges {
      moves.push(Move { nudges: move.nudges + 1, kind: move.kind })
    }
  }

  moves
}

pub fn Reach.moves_from(self, stop: Int) -> [Move] { @outlooks[@outlook_indexes[stop]].moves }
