import random
import ./helpers { random_cabinet }
import ./plain_player

test "packed lines get the plain prizes and choices" (seed: Int, held: [Bool; 8], is_listed: Bool) {
  machine = random_cabinet(seed)
  table = Paytable(machine)
  player = Player(table, machine.holds.most, machine.nudges.most, if is_listed { 1200 } else { 0 })
  planner = for_machine(machine, table, player) else return
  plain = plain_player.Player(table)
  var rng = random.new(seed)
  for _ in 0..10 {
    stops = machine.strips.map(strip => rng.below(strip.size))
    line = packed.line_of(stops)
    outcome = planner.prizes.result(line)
    var results = [u8(0); 17]
    planner.prizes.find_results([line; 17], edit results)
    expect results.all(each => each == outcome)
    expect table.prizes.get(outcome) == helpers.plain_winner(machine, stops)
    expect planner.choose_holds(line)
      == packed.mask_of(plain.choose_holds(table, stops, machine.holds.most))
    if outcome != planner.prizes.loss { continue }

    wanted = plain_player.choose_nudges(table, stops, held, machine.nudges.most)
    chosen = planner.nudges.choose(line, packed.line_of(held.map(is_held => 0xff * Int(is_held))))
    expect (chosen?.counts else 0)
      == packed.line_of(List.filled_by(stops.size, reel => wanted.count(each => each == reel)))
    if chosen is some(nudges) {
      expect nudges.rank == planner.prizes.result(planner.after_nudges(line, nudges.counts))
    }
  }
}
