// The service that falls due after too many void spins in a row.
part of cabinet

const service_time: Micros = 10m.micros()

// Gives each reel that slipped in the last spin a new motor, and restarts the cabinet. The reels
// that the void game holds are left alone, as it has to be played again with them.
//
// The caller says which those are, because `held` knows only of a single game's holds. A batch
// keeps its holds in its plan, and never presses them on the cabinet.
pub fn Cabinet.service(edit self, holds: [Int]) {
  require @phase is :needs_service
  proved require every i, is_held in @held {
    if is_held { holds.has(i) }
  }

  claim @phase is :ready | :out_of_service and @held == old @held and @holds_left == 0

  // It takes no token and pays none.
  claim identical(@hopper, old @hopper) and @tokens_won == old @tokens_won

  claim every i, each in @reels {
    is_due = (old @motors_to_replace).has(i) and not holds.has(i)
    each.motor.is_new() == (is_due or (old @reels)[i].motor.is_new())
  }

  // A held reel gets no pulse. Each other reel really moves onto its index, unless it jams.
  claim every i, each in @reels {
    before = (old @reels)[i]
    @stops[i] == each.driver.stop()
      and if holds.has(i) {
        identical(each, before)
      } else {
        has_moved_onto_index(each, before) or not each.driver.has_passed()
      }
  }

  @phase = :out_of_service
  @voids_in_a_row = 0
  @now += service_time
  for index, edit each in @reels {
    invariant every i in 0..@reels.size {
      before = (old @reels)[i]
      if i >= index or holds.has(i) {
        identical(@reels[i], before)
      } else {
        travel(@reels[i]) == travel(before)
          and not @reels[i].driver.has_passed()
          and @reels[i].motor.is_new() == (@motors_to_replace.has(i) or before.motor.is_new())
      }
    }

    if holds.has(index) { continue }
    if @motors_to_replace.has(index) {
      each.fit_new_motor()
      @motors_replaced += 1
      @log.add(Entry { at: @now, spin: @spins, event: :new_motor(index) })
    }

    each.restart()
  }

  @motors_to_replace.clear()
  @home_reels()
  if @phase is :ready { @record(:back_in_service) }
}
