// The setup file: all that stays the same from one ping to the next.
import json { Json }
import ./geometry { Instrument }
import ./heights { Heights }
import ./screening { Thresholds }

pub data Setup { instrument: Instrument, screening: Thresholds, heights: Heights }

pub Setup is Json

// An unknown field is refused, since it's likely a misspelled one whose default would be used.
pub fn parse(text: [u8]) -> Setup { json.decode_strict<Setup>(text, accepts_non_finite: false) }
