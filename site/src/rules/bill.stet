// The day's money, all in cents.
import fields
import ./dog { Dog }
import ./ledger { mud_cents, water_cents }
import ./yard { Yard }

pub const tip_cents = 200
pub const spotless_cents = 200

pub data Line { count: Size, cents: Int }

pub data Bill { washes: Line, tips: Line, spotless: Line, water: Line, mud: Line }

pub fn Bill.new(yard: Yard) -> Bill {
  // Only a dog that has gone home pays, and the laundry charges only for drops on its sheets.
  claim result.washes.count == yard.dogs.count(dog => dog.place is :home(_))
  claim result.water.count + result.mud.count
    == yard.ledger.landings.count(landing => landing.target is :sheet(_))

  // Each dog pays its breed's fee, and a drop costs 20¢, or 40¢ from a dog that shook while muddy.
  claim result.washes.cents
    == yard.dogs.sum(dog => if dog.place is :home(_) { dog.breed.fee_cents } else { 0 })
  claim result.mud.count == yard.ledger.landings.count(
    landing => landing.target is :sheet(_)
      and yard.ledger.shakes.get(landing.shake)?.is_muddy == true
  )
  claim result.water.cents == -20 * result.water.count
    and result.mud.cents == -40 * result.mud.count

  washed = yard.dogs.filter(dog => dog.is_home())
  stains = yard.ledger.stains()
  muddy_count = stains.count(stain => yard.ledger.is_muddy(stain))
  stained_sheets = Set.of(stains.map(stain => stain.target))
  Bill {
    washes: Line { count: washed.size, cents: washed.sum(dog => dog.breed.fee_cents) },
    tips: priced(washed.count(dog => dog.has_earned_tip()), tip_cents),
    spotless: priced(yard.plan.sheets.size - stained_sheets.size, spotless_cents),
    water: priced(stains.size - muddy_count, -water_cents),
    mud: priced(muddy_count, -mud_cents),
  }
}

fn priced(count: Size, cents_each: Int) -> Line { Line { count, cents: count * cents_each } }

pub fn Bill.takings(self) -> Int { @washes.cents + @tips.cents }

pub fn Bill.charges(self) -> Int { @water.cents + @mud.cents }

pub fn Bill.total(self) -> Int { @takings() + @spotless.cents + @charges() }

// The totals that earn one, two and three stars.
pub fn star_totals(goal: Int) -> List<Int> { [goal / 2, goal * 4 / 5, goal] }

pub fn stars(total: Int, goal: Int) -> Size { star_totals(goal).count(needed => total >= needed) }

pub fn dollars(cents: Int) -> Text {
  sign = if cents < 0 { "−" } else { "" }
  "{sign}${cents.abs() / 100}.{(cents.abs() % 100).zero_pad(2)}"
}

// One dog's part in the day. `set_off` counts the shakes that are credited to its splashes.
pub data Account { name: Text, shakes: Int = 0, set_off: Int = 0, paid: Int, damage: Int = 0 }
pub Account is fields.Fields

pub fn payment(dog: Dog) -> Int {
  if not dog.is_home() { return 0 }
  dog.breed.fee_cents + if dog.has_earned_tip() { tip_cents } else { 0 }
}

pub fn accounts(yard: Yard) -> List<Account> {
  var all = yard.dogs.map(dog => Account { name: dog.name, paid: payment(dog) })
  for number, shake in yard.ledger.shakes {
    all[shake.dog].shakes += 1
    all[shake.dog].damage += yard.ledger.damage_by(number)
    if shake.trigger() is some(trigger) { all[yard.ledger.shakes[trigger].dog].set_off += 1 }
  }

  all
}
