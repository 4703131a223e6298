// A day counts the moment that it's over, since the player may leave before its bill shows.
import ./rules/lease { Evening }
import ./saved
import ./today

// A lease's day has one from the moment that it's over.
pub var evening: Evening? = none

// Once a day is over its total is safe, whatever the player does next.
tested claim if today.shift.yard.is_over() {
  match today.job {
    :weekday(day) => saved.best(day) is some(best) and best >= today.bill.total()
    :leased(_) => @evening is not none
  }
}

pub fn start_afresh() { @evening = none }

// A weekday's total may be its new best. A lease's goes into the till, which then pays the rent.
pub fn count_if_over() {
  if not today.shift.yard.is_over() { return }
  match today.job {
    :weekday(day) => saved.raise_best(day, today.bill.total())
    :leased(stamp) => if @evening is none {
      @evening = saved.count_lease_day(stamp, today.bill.total())
    }
  }
}
