// The third rule: every shake in a chain is credited to the splash that triggered it.
// The ledger is the day's record of shakes and landings, from which the bill and the replay come.
import ./coat { Burst }
import ./geometry { Point }
import ./spray { Target }

// What the laundry charges for each drop on a sheet.
pub const water_cents = 20
pub const mud_cents = 40

pub data Shake { dog: Size, at: Point, burst: Burst, is_muddy: Bool }

// The number of the shake whose splash set this one off, if a splash did.
pub fn Shake.trigger(self) -> Size? {
  match @burst.wind_up.cause {
    :splash(shake, _) => shake
    :tub | :puddle => none
  }
}

pub data Landing { shake: Size, target: Target, at: Point, tick: Int }

// A shake's number is its position. A chain goes by the number of the shake that began it, and
// `chain_of` has that for each shake.
pub type Ledger {
  pub readonly shakes: List<Shake>,
  pub readonly chain_of: List<Size>,
  pub readonly landings: List<Landing>,
}
  claim @chain_of.size == @shakes.size
  // A splashed dog joins the chain of an earlier shake, and any other dog begins its own.
  claim every number in 0..@shakes.size {
    if @shakes[number].burst.wind_up.cause is :splash(trigger, _) {
      trigger < number and @chain_of[number] == @chain_of[trigger]
    } else {
      @chain_of[number] == number
    }
  }

pub fn Ledger.new() -> Ledger { Ledger { shakes: [], chain_of: [], landings: [] } }

// Returns the shake's number.
pub fn Ledger.add_shake(edit self, shake: Shake) -> Size {
  require if shake.trigger() is some(trigger) { trigger < @shakes.size }
  claim result == old @shakes.size and @shakes == old @shakes + [shake]

  number = @shakes.size
  @chain_of.push(if shake.trigger() is some(trigger) { @chain_of[trigger] } else { number })
  @shakes.push(shake)
  number
}

pub fn Ledger.add_landing(edit self, landing: Landing) {
  require landing.shake < @shakes.size

  @landings.push(landing)
}

pub fn Ledger.is_muddy(self, landing: Landing) -> Bool { @shakes[landing.shake].is_muddy }

// The drops that landed on sheets.
pub fn Ledger.stains(self) -> List<Landing> {
  @landings.filter(landing => landing.target is :sheet(_))
}

pub fn Ledger.charge(self, landing: Landing) -> Int {
  if landing.target is not :sheet(_) { return 0 }
  if @is_muddy(landing) { mud_cents } else { water_cents }
}

pub fn Ledger.damage_by(self, shake: Size) -> Int {
  @landings.sum(landing => if landing.shake == shake { @charge(landing) } else { 0 })
}

// A shake's place in its chain, counting from 1.
pub fn Ledger.link_number(self, shake: Size) -> Int {
  @chain_of[..shake + 1].count(first => first == @chain_of[shake])
}

// The numbers of a chain's shakes, in order, and the damage that they did in cents.
pub data Chain { shakes: List<Size>, damage: Int }

pub fn Ledger.chain(self, first: Size) -> Chain {
  claim every number: Size {
    result.shakes.has(number) == (@chain_of.get(number) == first)
  }

  claim every i in 1..result.shakes.size { result.shakes[i - 1] < result.shakes[i] }

  var shakes = List<Size>()
  for number, chain in @chain_of {
    if chain == first { shakes.push(number) }
  }

  Chain { shakes, damage: shakes.sum(shake => @damage_by(shake)) }
}

pub fn Ledger.chains(self) -> List<Chain> {
  claim every number, shake in @shakes { shake.trigger() is not none or result.has(@chain(number)) }

  var chains = List<Chain>()
  for number, first in @chain_of {
    if number == first { chains.push(@chain(first)) }
  }

  chains
}

// The costliest chain, and of those the longest. A lone shake only counts if no dog set off
// another.
pub fn Ledger.worst_chain(self) -> Chain? {
  claim (result is none) == @shakes.is_empty()
  claim if result is some(worst) {
    @chains().has(worst) and every other in @chains() {
      if other.shakes.size > 1 { worst.shakes.size > 1 and worst.damage >= other.damage }
    }
  }

  @chains().max_by(chain => (chain.shakes.size > 1, chain.damage, chain.shakes.size))
}
