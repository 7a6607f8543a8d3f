// The state of the player's voyage.
import ./rules/legs { Leg }

pub live leg = Leg.anadyr
pub live game = @leg.start()
