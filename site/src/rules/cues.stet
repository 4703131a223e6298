// What there is to hear in a stretch of the day.
import ./yard { Yard }

// A shake has its place in its chain, so that a chain can climb in pitch.
pub type Cue = bark(radius: Int) | wind_up | shake(link: Int) | stain | payment

// Covers the ticks from `since` up to the yard's own, which hasn't happened yet.
pub fn cues(yard: Yard, since: Int) -> List<Cue> {
  var heard = List<Cue>()
  if since == yard.tick { return heard }
  for number, shake in yard.ledger.shakes {
    if shake.burst.tick >= since { heard.push(:shake(yard.ledger.link_number(number))) }
  }

  for dog in yard.dogs {
    if dog.arrived >= since { heard.push(:bark(dog.breed.radius)) }
    if dog.coat.wind_up is some(began) and began.since >= since { heard.push(:wind_up) }
    if dog.place is :home(tick) and tick >= since { heard.push(:payment) }
  }

  latest = yard.ledger.landings.last_where(landing => landing.target is :sheet(_))
  if latest is some(stain) and stain.tick >= since { heard.push(:stain) }
  heard
}
