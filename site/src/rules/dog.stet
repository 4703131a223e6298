// A dog, and what sitting in each place does to it.
import ./coat { Coat, Source, ticks_per_second }
import ./geometry { Point }

// A limit is in drops, and a reach is how far the dog can throw them.
pub table Breed | limit: Size | radius: Int | reach: Int | wash_ticks: Size | fee_cents: Int {
  pug           | 12          | 28          | 170        | 180              | 600
  dalmatian     | 20          | 32          | 230        | 240              | 800
  corgi         | 28          | 31          | 200        | 270              | 900
  poodle        | 36          | 34          | 240        | 300              | 1100
  retriever     | 48          | 37          | 280        | 330              | 1300
  sheepdog      | 64          | 41          | 320        | 390              | 1600
}

// An owner tips for a dog that's home this soon after it came.
pub const tip_ticks = 25 * ticks_per_second

const trot_stride = 3
const towel_ticks_per_drop = 8

pub type Place = trotting(goal: Point) | grass | puddle | held | tub | towel | home(since: Int)

pub data Dog {
  name: Text,
  breed: Breed,
  coat: Coat,
  // The ticks in a tub that it still needs.
  mud: Size,
  at: Point,
  place: Place,
  arrived: Int = 0,
  // The ticks that it has sat toward gaining or losing its next drop.
  sitting_ticks: Int = 0,
}

pub fn Dog.new(name: Str, breed: Breed, at: Point, place: Place, is_brimming: Bool = false) -> Dog {
  Dog { name, breed, coat: Coat(breed.limit, is_brimming), mud: breed.wash_ticks, at, place }
}

pub type Need = tub | towel | gate

pub fn Dog.need(self) -> Need {
  if @mud > 0 { :tub } else if @coat.wetness > 0 { :towel } else { :gate }
}

pub fn Dog.is_home(self) -> Bool { @place is :home(_) }

pub fn Dog.has_earned_tip(self) -> Bool { @place is :home(since) and since - @arrived <= tip_ticks }

// A coat fills quickly until it's brimming, and then slowly. That gives the player time to react,
// and leaves plenty of dogs a splash away from their limit.
table ticks_per_drop(source: Source, is_brimming: Bool) -> Int {
  :tub | false => 5
  :tub | true  => 80
  _    | false => 6
  _    | true  => 110
}

pub fn Dog.pass_tick(edit self, now: Int) {
  // Sitting about never changes a dog's limit, and never cancels or hurries a wind-up.
  claim @coat.limit == old @coat.limit
  claim if old @coat.wind_up is not none { @coat.wind_up == old @coat.wind_up }

  match @place {
    :trotting(goal) => @at = @at.toward(goal, trot_stride)
    :puddle => @soak(:puddle, now)
    :tub => {
      @mud = max(@mud - 1, 0)
      @soak(:tub, now)
    }
    :towel => if @has_sat_for(towel_ticks_per_drop) { @coat.dry_drop() }
    :grass | :held | :home(_) => {}
  }
}

fn Dog.soak(edit self, source: Source, now: Int) {
  if @has_sat_for(ticks_per_drop(source, @coat.is_brimming())) { @coat.add_drop(source, now) }
}

// Counts this tick, and starts again from nothing once there have been enough.
fn Dog.has_sat_for(edit self, ticks: Int) -> Bool {
  @sitting_ticks += 1
  if @sitting_ticks < ticks { return false }
  @sitting_ticks = 0
  true
}
