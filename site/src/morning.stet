// The state of a lease's morning. It follows the saved lease, whichever tab changes that.
import ./rules/bill { dollars }
import ./rules/gear { Gear }
import ./rules/layout { Layout }
import ./saved

pub live layout: Layout? = saved.lease.map(lease => lease.layout())

// What the shop last said.
pub var reply = ""

pub fn start_afresh() { @reply = "" }

pub fn buy(gear: Gear) {
  refusal = saved.change_morning((edit lease) => lease.buy(gear)) else return
  noun = gear.title.lower_ascii()
  @reply = match refusal {
    none => "Your new {noun} is in the yard."
    some(:too_many) => "You can't own more than {gear.most.with_noun(noun, "{noun}s")}."
    some(:too_dear) => "You can't afford the {noun}, which costs {dollars(gear.price_cents)}."
  }
}
