import random
import ./geometry { point }
import ./plan { Booking, Plan }
import ./scenes { fidget }
import ./week { Day }

test "wherever it's wound to, a replay has the dogs and the drops just as they were" {
  set_time_limit(120s)
  var played = Shift(each(Day.monday, Day.tuesday).plan()), rng = random.new(each(1..=3))
  var moves = List<TimedMove>(), history = List<Yard>()
  while played.yard.tick < played.yard.plan.closing_tick + 1200 {
    history.push(Yard { ..played.yard, ledger: ledger.Ledger() })
    for _ in 0..2 {
      move = fidget(played, edit rng) else continue
      moves.push(TimedMove { tick: played.yard.tick, move })
      played.apply(move)
    }

    played.advance()
  }

  chain = played.yard.ledger.worst_chain() else panic("a day of fidgeting has a chain")
  var replay = Replay(played.yard, moves, chain)
  var tick = replay.first_tick
  for turn in 0..60 {
    tick = if turn % 3 == 0 {
      rng.between(replay.first_tick, replay.last_tick)
    } else {
      min(tick + 1, replay.last_tick)
    }

    replay.seek(tick)
    expect Yard { ..replay.shift.yard, ledger: ledger.Ledger() } == history[tick]
  }

  replay.seek(replay.last_tick)
  expect replay.shift.yard.ledger.chain(chain.shakes[0]) == chain

  // Each arrow runs from a shake to where one of that shake's drops struck the dog.
  for link in replay.links[1..] {
    expect played.yard.ledger.landings.any(landing => {
      arrow = Splash { from: played.yard.ledger.shakes[landing.shake].at, to: landing.at }
      landing.tick == link.start()
        and landing.target == :dog(link.shake.dog)
        and link.splash == arrow
    })
  }
}

test "a neglected Friday's worst chain begins before some of its dogs have come in" {
  var played = Shift(Day.friday.plan())
  played.play_out()
  chain = played.yard.ledger.worst_chain() else panic("a neglected day has a chain")
  var replay = Replay(played.yard, [], chain)
  expect chain.shakes.size < replay.places().size < chain.shakes.size * 2
  replay.seek(replay.last_tick)
  expect replay.places().size == chain.shakes.size * 2
}

test "a replay has the hedge, and the drops that it stopped" {
  tub = point(450, 270)
  bookings: List<Booking> = [Booking { name: "Rex", breed: :corgi, due: 0, puddle: tub }]
  var played = Shift(Plan { ..Day.monday.plan(), hedges: [point(560, 200)], bookings })
  moves = [Move.grab(:dog(0)), :carry(tub), :release].map(move => TimedMove { tick: 1, move })
  play_until(edit played, moves, 700)
  chain = played.yard.ledger.worst_chain() else panic("he has shaken")
  var replay = Replay(played.yard, moves, chain)
  replay.seek(replay.last_tick)

  landings = replay.shift.yard.ledger.landings
  expect landings.size == 23 and landings.count(landing => landing.target == :hedge) == 2
  expect replay.links.map(link => link.damage) == [60]
}
