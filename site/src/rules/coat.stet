// The first rule: a dog shakes only when its wetness passes its limit, and always winds up first.
// Water is counted in drops and time in ticks. No other file can write a coat's fields.
import ./geometry { Point }

pub const ticks_per_second = 60
pub const wind_up_ticks = 90

// A coat that's within this many drops of its limit is brimming.
const brim = 3

// Where a drop of water came from. A splash names the shake that threw it, and where it struck.
pub type Source = tub | puddle | splash(shake: Size, at: Point)

// `cause` is the very drop that took the coat past its limit, and `since` is when it did.
pub data WindUp { cause: Source, since: Int }

// The water that a shake throws, along with the facts that allowed it. Only a coat can make one.
pub type Burst {
  pub readonly wind_up: WindUp,
  pub readonly tick: Int,
  pub readonly wetness: Size,
  pub readonly limit: Size,
  pub readonly drops: Size,
}
  claim @wetness > @limit
  claim @tick >= @wind_up.since + wind_up_ticks

pub type Coat {
  pub readonly limit: Size,
  pub readonly wetness: Size,
  pub readonly wind_up: WindUp?,
}
  claim (@wind_up is not none) == (@wetness > @limit)

pub fn Coat.new(limit: Size, is_brimming: Bool = false) -> Coat {
  Coat { limit, wetness: if is_brimming { max(limit - brim, 0) } else { 0 }, wind_up: none }
}

pub fn Coat.is_brimming(self) -> Bool { @wetness >= @limit - brim }

pub fn Coat.add_drop(edit self, source: Source, now: Int) {
  claim @wetness == old @wetness + 1 and @limit == old @limit

  // The drop that passes the limit gets the credit, and no earlier or later drop can take it.
  claim if old @wetness == @limit {
    @wind_up == WindUp { cause: source, since: now }
  } else {
    @wind_up == old @wind_up
  }

  @wetness += 1
  if @wetness > @limit and @wind_up is none { @wind_up = WindUp { cause: source, since: now } }
}

// Towels off one drop. Once a dog is winding up, it's too late for that.
pub fn Coat.dry_drop(edit self) {
  claim @wind_up == old @wind_up and @limit == old @limit and @wetness <= old @wetness

  if @wind_up is none and @wetness > 0 { @wetness -= 1 }
}

pub fn Coat.is_due(self, now: Int) -> Bool {
  @wind_up is some(wind_up) and now - wind_up.since >= wind_up_ticks
}

// The drops in the coat's next shake, which will leave it a quarter full.
pub fn Coat.next_throw(self) -> Size { max(@wetness, @limit + 1) - @limit / 4 }

// Shakes if the wind-up is over.
pub fn Coat.shake(edit self, now: Int) -> Burst? {
  claim (result is not none) == (old @wind_up is some(began) and now >= began.since + wind_up_ticks)
  claim @limit == old @limit
  claim if result is some(burst) {
    burst.wind_up == old @wind_up
      and burst.tick == now
      and burst.wetness == old @wetness
      and burst.limit == @limit
  } else {
    identical(self, old self)
  }

  // A shake makes no water from nothing, and never leaves a dog about to shake again.
  claim if result is some(burst) { burst.drops + @wetness == old @wetness and @wind_up is none }

  if not @is_due(now) { return none }
  burst = Burst {
    wind_up: try @wind_up,
    tick: now,
    wetness: @wetness,
    limit: @limit,
    drops: @next_throw(),
  }

  @wetness -= burst.drops
  @wind_up = none
  burst
}
