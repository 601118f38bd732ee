// Notices when a bulb flares up, so that it can ring.
import ./battery { Percent }

// A bulb has to fade well below the glow at which it flared before it can flare again, so one that
// wavers doesn't jangle.
const flare_glow = 60
const faded_glow = 35

pub data Flares { lit: List<Int> = [] }

// Takes each bulb's number and glow, and returns the numbers of those that have just flared.
pub fn Flares.watch(edit self, glows: [(Int, Percent)]) -> List<Int> {
  var lit = List<Int>(), flared = List<Int>()
  for (number, glow) in glows {
    was_lit = @lit.has(number)
    if glow < (if was_lit { faded_glow } else { flare_glow }) { continue }
    lit.push(number)
    if not was_lit { flared.push(number) }
  }

  @lit = lit
  flared
}

test "a bulb rings as it flares, and not again until it has faded" {
  var flares = Flares {}
  expect flares.watch([(0, 59), (3, 60)]) == [3]
  expect flares.watch([(0, 90), (3, 40)]) == [0]
  expect flares.watch([(0, 10), (3, 70)]).is_empty()
  expect flares.watch([(0, 70), (3, 70)]) == [0]
}
