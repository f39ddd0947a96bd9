// The setup file: all that stays the same from one ping to the next.
import json { Json }
import ./geometry { Instrument }
import ./heights { Heights }
import ./rotor { Rotor }
import ./screening/settings { Settings }

pub data Setup { instrument: Instrument, screening: Settings, heights: Heights, rotor: Rotor }
  where rotor.is_within(heights), "the heights don't span the rotor"

pub Setup is Json

// An unknown field is refused, since it's likely a misspelled one whose default would be used.
pub fn parse(text: [u8]) -> Setup { json.decode_strict<Setup>(text, accepts_non_finite: false) }
