// A player's choices don't depend on luck that it hasn't seen.
part of game

// Plays one game with two draws, and returns whether the same reels were held.
pub fn holds_ignore_the_draw(cabinet: Cabinet, player: BestPlayer, game: Game, draw: Draw) -> Bool {
  proved require game.has_left_holds(cabinet)
  claim if succeeds { result }

  var first = copy game, first_cabinet = copy cabinet
  var second = Game { ..game, draw }, second_cabinet = copy cabinet
  first.play(edit first_cabinet, player)
  second.play(edit second_cabinet, player)
  first.holds == second.holds
}

// The nudges that a player asks for, given only what's in plain sight.
fn nudges_on_sight(player: any Strategy, table: Paytable, stops: [Int], held: [Bool]) -> List<Int> {
  var nudges = List<Int>()
  player.choose_nudges(table, stops, held, edit nudges)
  nudges
}
