import ./best_play
import ./helpers { tiny_machine }
import ./plain_session { plain_draw }
import ./session { Plan }

test "the best player nudges alike whether or not holds will follow" (seed: Int) {
  machine = tiny_machine(seed, [1, 10])
  var cabinet = session.run(machine, Plan { spins: 0, seed }).cabinet, rng = random.new(seed)
  player = best_play.find(machine, cabinet.table)
  for _ in 0..20 {
    draw = plain_draw(machine, edit rng)
    var offered = Game { draw: Draw { ..draw, gives_holds: true } }
    var denied = Game { draw: Draw { ..draw, gives_holds: false } }, other = copy cabinet
    offered.play(edit cabinet, player)
    denied.play(edit other, player)
    expect offered.holds == denied.holds and offered.nudges == denied.nudges
  }
}
