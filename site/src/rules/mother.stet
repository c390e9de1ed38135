// How the mother flew each stretch when she was a chick.
import ./growth { Build, Halves, nightly_growth }
import ./replay { Cue, Replay }
import ./stretches { Stretch }

pub fn mothers_flight(stretch: Stretch) -> Replay {
  // She had one night for each earlier stretch, and her halves shared it evenly.
  points = Int(stretch) * nightly_growth / 2
  var cues = List<Cue>()
  for i, ticks in beats(stretch) {
    cues.push(if i % 2 == 0 { :press(ticks) } else { :release(ticks) })
  }

  Replay(stretch.layout(), Build.after(Halves { eagle: points, lion: points }), cues, [])
}

// The ticks at which her one button went down and up, in turn. Each list is a try by the bounding
// pilot in pilot.tests that stayed dry and arrived at her very time. If a stretch or the way that a
// chick flies is changed, look through the seeds of `play_unevenly` for another.
//
// test/mothers_beats.mjs reads these lists from this file's text, for in_sight.mjs and pen.mjs. It
// takes each list that follows an arrow, so keep them in order and in plain digits, and add no
// other.
fn beats(stretch: Stretch) -> List<Size> {
  match stretch {
    :first_hop => [
      0, 60, 72, 710, 721, 920, 932, 1145, 1155, 1344, 1354, 1571, 1583, 1763, 1782, 1810, 1829,
      1857, 1875, 1898, 1919, 1941, 1966, 2037, 2064, 2096, 2107, 2276, 2286,
    ]
    :stones => [
      0, 70, 80, 515, 526, 782, 792, 972, 993, 1053, 1065, 1253, 1263, 1597, 1608, 1810, 1820, 2010,
      2019, 2342, 2353, 2630, 2659, 2700, 2711, 2891, 2911, 2984, 2996,
    ]
    :long_water => [0, 82, 94, 3073, 3102, 3626, 3638, 4190, 4217, 4288, 4300]
    :stair => [
      0, 86, 97, 215, 235, 323, 333, 431, 451, 513, 525, 602, 629, 649, 669, 753, 762, 1547, 1565,
      1588, 1608, 1632, 1642, 1691, 1710, 1731, 1750, 1771, 1794, 1845, 1857, 2809, 2830, 2850,
      2871, 2963, 2975, 3052, 3072, 3098, 3119, 3156, 3167,
    ]
    :teeth => [
      0, 97, 107, 379, 444, 645, 655, 746, 766, 856, 867, 937, 1035, 1243, 1324, 1347, 1388, 1545,
      1564, 1583, 1601, 1660, 1671, 1825, 1903, 2241, 2263, 2365, 2385, 2432, 2444, 2483, 2566,
      2662, 2683, 2729, 2750, 2800, 2811, 2918, 3011, 3199, 3209, 3337, 3349,
    ]
    :veils => [
      0, 106, 117, 795, 817, 1115, 1127, 1522, 1532, 2003, 2109, 2368, 2379, 2486, 2515, 2777, 2789,
      3478,
    ]
    :eyrie => [
      0, 114, 125, 674, 768, 919, 1001, 1505, 1523, 1591, 1603, 1927, 2035, 2249, 2271, 2370, 2443,
      2717, 2727, 2906, 2959, 3769, 3781, 3894, 3904, 4053, 4063,
    ]
  }
}
