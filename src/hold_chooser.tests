import ./helpers { every_line, random_machine }
import ./machine_file
import ./plain_player

test "holds are listed if they can be, and else pruned unless reels outnumber prizes" {
  one_prize = "reel a b\nreel a b\nprize 5 a a\n"
  few = Paytable(machine_file.parse(one_prize))
  enough = Paytable(machine_file.parse(one_prize + "prize 3 b b"))
  expect HoldChooser(each(few, enough), 1, default_most_listed) is :listed(_)
  expect HoldChooser(enough, 1, 0) is :pruned(_)
  expect HoldChooser(few, 1, 0) is :weighed(_)
}

test "all three ways hold as the plain player does, on any machine" (seed: Int, most: u8) {
  machine = random_machine(seed)
  table = Paytable(machine)
  most_holds = Int(most) % 4
  weigher = HoldWeigher { most_holds, aims: aim.for_each_prize(table) }
  list = hold_list.for_aims(table, weigher.aims, most_holds, Int.max_value())
    else panic("there's room for every way to hold")

  choosers: List<HoldChooser> = [:listed(list), :pruned(HoldPruner(weigher)), :weighed(weigher)]
  plain = plain_player.Player(table)
  lines = every_line(machine)
  var chosen = List<Int>()
  for index in 0..min(lines.size, 20) {
    stops = lines[index * 101 % lines.size]
    wanted = plain.choose_holds(table, stops, most_holds)
    for chooser in choosers {
      chooser.choose(table, stops, edit chosen)
      expect chosen == wanted
    }
  }
}
