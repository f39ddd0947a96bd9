// Keeps a stuck beam out of three-beam velocities. Any three beams fit some flow exactly, so those
// heights are judged by the others in their profile, where there were four beams to compare.
import ./geometry { by_beam }
import ./levels { Level, Rejection }
import ./reasons { Reason }

// Of the heights where four beams were compared, most disagree, and at least two.
pub spec fn mostly_disagree(profile: [Level]) -> Bool {
  disputed = profile.count(level => level.beam_rejections == [some(Reason.beams_disagree); 4])
  disputed >= 2 and disputed > profile.count(level => level.flow is :four_beams(_))
}

// The height and its good beams are now rejected as disagreeing. Any other beam keeps its reason.
spec fn is_disputed(after: Level, before: Level) -> Bool {
  after.height_m == before.height_m
    and after.flow == :rejected(Rejection { reason: :beams_disagree })
    and every beam in 0..4 {
      match before.beam_rejections[beam] {
        none => after.beam_rejections[beam] == :beams_disagree
        some(reason) => after.beam_rejections[beam] == reason
      }
    }
}

// If a profile's beams mostly disagree, each of its three-beam heights is disputed. Nothing else
// changes.
pub spec fn follows_rule(after: [Level], before: [Level]) -> Bool {
  after.size == before.size
    and mostly_disagree(after) == mostly_disagree(before)
    and every at, level in before {
      if mostly_disagree(before) and level.flow is :three_beams(_) {
        is_disputed(after[at], level)
      } else {
        after[at] == level
      }
    }
}

fn dispute_if_three_beams(level: Level) -> Level {
  if level.flow is not :three_beams(_) { return level }
  Level {
    height_m: level.height_m,
    flow: :rejected(Rejection { reason: :beams_disagree }),
    beam_rejections: by_beam(beam => some(level.beam_rejections[beam] else :beams_disagree)),
  }
}

pub fn reject_doubtful_three_beams(take measured: List<Level>) -> List<Level> {
  claim follows_rule(result, measured)
  claim every at, level in measured {
    if level.agrees_with_beams() { result[at].agrees_with_beams() }
  }

  agreeing = measured.count(level => level.flow is :four_beams(_))
  disagreeing = measured.count(level => level.beam_rejections == [some(Reason.beams_disagree); 4])
  if disagreeing < 2 or disagreeing <= agreeing { return measured }
  measured.map(dispute_if_three_beams)
}
