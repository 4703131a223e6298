import ./coat { Coat, Source, wind_up_ticks }
import ./geometry { point }

fn splash(shake: Size) -> Source { :splash(shake, point(0, 0)) }

// Records a shake that puts one drop on the ground, and some on a sheet.
fn record(edit ledger: Ledger, cause: Source, stains: Int = 0, is_muddy: Bool = false) {
  var fur = Coat(0)
  fur.add_drop(cause, 0)
  burst = fur.shake(wind_up_ticks) else panic("the coat is past its limit")
  shake = ledger.add_shake(Shake { dog: 0, at: point(0, 0), burst, is_muddy })
  fallen = Landing { shake, target: :ground, at: point(0, 0), tick: 0 }
  ledger.add_landing(fallen)
  for _ in 0..stains { ledger.add_landing(Landing { ..fallen, target: :sheet(0) }) }
}

test "two chains that overlap in time are kept apart, branches and all" {
  var ledger = Ledger()
  record(edit ledger, :tub, stains: 1)
  record(edit ledger, :puddle, stains: 2, is_muddy: true)
  record(edit ledger, splash(0), stains: 3)
  record(edit ledger, splash(1), stains: 1)
  record(edit ledger, splash(0))
  record(edit ledger, splash(2))

  expect ledger.chains()
    == [Chain { shakes: [0, 2, 4, 5], damage: 80 }, Chain { shakes: [1, 3], damage: 100 }]
  expect ledger.worst_chain() == Chain { shakes: [1, 3], damage: 100 }
  expect ledger.link_number(3) == 2 and ledger.link_number(5) == 4
}

test "a lone shake is the worst only until there's a real chain, and a tie goes to the longer" {
  var ledger = Ledger()
  expect ledger.worst_chain() is none
  record(edit ledger, :tub, stains: 9)
  expect ledger.worst_chain() == Chain { shakes: [0], damage: 180 }
  for cause in [Source.tub, splash(1), :tub, splash(3), splash(4), :tub, splash(6)] {
    record(edit ledger, cause)
  }

  expect ledger.worst_chain() == Chain { shakes: [3, 4, 5], damage: 0 }
}

test "every shake and every cent is in exactly one chain" (shakes: List<(u8?, Bool)>) {
  var ledger = Ledger()
  for number, (pick, is_muddy) in shakes {
    cause = if pick is some(n) and number > 0 { splash(Int(n) % number) } else { :puddle }
    record(edit ledger, cause, stains: 1, is_muddy: is_muddy)
  }

  chains = ledger.chains()
  expect chains.flat_map(chain => chain.shakes).sorted() == List.filled_by(shakes.size, n => n)
  expect chains.sum(chain => chain.damage) == shakes.sum(shake => if shake.1 { 40 } else { 20 })
}
