// The meadow that's on the page. No other file can change it, and each function here claims that it
// doesn't put back an older one. test/meadow_claims.sh fails if one is added without that claim.
import ./meadow { Happening, Meadow }
import ./opening { first_meadow, opening_meadow }
import ./origin { Origin }
import ./vector { Vector }
import ./weather { Weather }

pub var meadow = first_meadow

pub fn start_over() {
  claim last opening_meadow returned fresh and identical(@meadow, fresh)

  @meadow = opening_meadow(Random.below(1_000_000))
}

pub fn restore(kept: Meadow) {
  claim identical(@meadow, kept)

  @meadow = kept
}

pub fn drop_seed(at: Vector) {
  claim @meadow.follows(old @meadow)

  @meadow.drop_seed(at)
}

pub fn take_hold(at: Vector) {
  claim @meadow.follows(old @meadow)

  @meadow.take_hold(at)
}

pub fn let_go() {
  claim @meadow.follows(old @meadow)

  @meadow.let_go()
}

pub fn move_hand(to: Vector) {
  claim @meadow.follows(old @meadow)

  @meadow.move_hand(to)
}

pub fn forget_origin() {
  claim @meadow.follows(old @meadow)

  @meadow.forget_origin()
}

pub fn put_back() -> Origin? {
  claim @meadow.follows(old @meadow)

  @meadow.put_back()
}

pub fn tick(weather: Weather) -> List<Happening> {
  claim @meadow.follows(old @meadow)

  @meadow.tick(weather)
}

pub fn sprout() -> Happening? {
  claim @meadow.follows(old @meadow)

  @meadow.sprout()
}

pub fn grow(weather: Weather) {
  claim @meadow.follows(old @meadow)

  @meadow.grow(weather)
}
