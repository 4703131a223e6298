// A replay plays the day again from the player's moves, so it shows just what happened.
import ./geometry { Point }
import ./ledger { Chain, Shake }
import ./shift { Move, Shift }
import ./spray { flight_ticks }
import ./yard { Yard }

// The replay runs for this long before the first wind-up, and after the last drop.
const margin_ticks = 20

// A chain can last a minute, so seeking starts from the nearest bookmark.
const bookmark_ticks = 240

pub data TimedMove { tick: Int, move: Move }

// The flight of the drop that set a dog off.
pub data Splash { from: Point, to: Point }

// One shake of the chain. `number` is the ledger's.
pub data Link {
  key number: Size,
  shake: Shake,
  name: Text,
  reason: Text,
  splash: Splash?,
  damage: Int,
}

fn Link.new(yard: Yard, number: Size) -> Link {
  claim result.shake == yard.ledger.shakes[number]
    and result.name == yard.dogs[result.shake.dog].name

  // The arrow runs from the shake that's credited, to where its drop struck.
  claim if yard.ledger.shakes[number].burst.wind_up.cause is :splash(trigger, at) {
    result.splash == Splash { from: yard.ledger.shakes[trigger].at, to: at }
  } else {
    result.splash is none
  }

  shake = yard.ledger.shakes[number]
  var splash: Splash? = none
  reason: Text = match shake.burst.wind_up.cause {
    :tub => "Soaked in the tub"
    :puddle => "Soaked in the puddle"
    :splash(trigger, at) => {
      culprit = yard.ledger.shakes[trigger]
      splash = Splash { from: culprit.at, to: at }
      "Splashed by {yard.dogs[culprit.dog].name} ({yard.ledger.link_number(trigger)})"
    }
  }

  Link {
    number,
    shake,
    name: yard.dogs[shake.dog].name,
    reason,
    splash,
    damage: yard.ledger.damage_by(number),
  }
}

// The tick at which the dog passed its limit.
pub fn Link.start(self) -> Int { @shake.burst.wind_up.since }

pub type Replay {
  pub readonly links: List<Link>,
  pub readonly first_tick: Int,
  pub readonly last_tick: Int,
  pub readonly shift: Shift,
  moves: List<TimedMove>,
  bookmarks: List<Shift>,
}

// `ended` is the yard that the moves led to.
pub fn Replay.new(ended: Yard, take moves: List<TimedMove>, chain: Chain) -> Replay {
  require chain.shakes.size > 0

  links = chain.shakes.map(number => Link(ended, number))
  first_tick = max(links[0].start() - margin_ticks, 0)
  last_tick = links[links.size - 1].shake.burst.tick + flight_ticks + margin_ticks
  var shift = Shift(ended.plan), bookmarks = List<Shift>()
  for tick in first_tick..=last_tick by bookmark_ticks {
    play_until(edit shift, moves, tick)
    bookmarks.push(shift)
  }

  Replay { links, first_tick, last_tick, shift: bookmarks[0], moves, bookmarks }
}

pub fn Replay.seek(edit self, tick: Int) {
  require @first_tick <= tick <= @last_tick

  bookmark = @bookmarks[(tick - @first_tick) / bookmark_ticks]
  if not (bookmark.yard.tick <= @shift.yard.tick <= tick) { @shift = bookmark }
  play_until(edit @shift, @moves, tick)
}

// Where the chain's shakes happen, and where its dogs are now. Some may not have come in yet.
pub fn Replay.places(self) -> List<Point> {
  @links.map(link => link.shake.at)
    + @links.filter_map(link => @shift.yard.dogs.get(link.shake.dog)?.at)
}

// The claims in app.stet let only this pass time or make a move for a replay.
fn play_until(edit shift: Shift, moves: [TimedMove], tick: Int) {
  for made in moves[moves.partition_point(made => made.tick < shift.yard.tick)..] {
    if made.tick >= tick { break }
    while shift.yard.tick < made.tick { shift.advance() }
    shift.apply(made.move)
  }

  while shift.yard.tick < tick { shift.advance() }
}
