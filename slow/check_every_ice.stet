// Follows the hints across all 9,999 numbered ice, which the tests only do for some. Run it after
// any change to the hints, their words or the rules of play. It takes about 15 minutes of one core.
//
//     stet build slow/check_every_ice.stet && tmp/check_every_ice
import parallel
import ../site/src/rules/numbered { IceNumber }
import ../site/src/rules/trials

// These numbers' pars were set by hints that had a grim word, so today's hints go another way.
const rerouted: List<Int> = [
  23, 39, 80, 118, 145, 149, 224, 261, 280, 354, 372, 401, 404, 434, 556, 568, 570, 587, 590, 592,
  629, 650, 651, 679, 703, 708, 722, 754, 873, 887, 895, 918, 960, 985, 1083, 1088, 1122, 1163,
  1181, 1223, 1225, 1270, 1330, 1351, 1373, 1396, 1417, 1421, 1423, 1477, 1495, 1568, 1615, 1624,
  1653, 1695, 1720, 1779, 1788, 1842, 1868, 1895, 1914, 1933, 1979, 1981, 2021, 2113, 2128, 2164,
  2203, 2209, 2210, 2272, 2387, 2413, 2428, 2443, 2545, 2595, 2641, 2675, 2677, 2707, 2761, 2775,
  2794, 2826, 2838, 2852, 2890, 2905, 2967, 2981, 2986, 2988, 2989, 2995, 3027, 3034, 3079, 3081,
  3143, 3168, 3169, 3209, 3275, 3351, 3359, 3406, 3521, 3546, 3562, 3575, 3595, 3601, 3605, 3730,
  3752, 3849, 3863, 3874, 3901, 3911, 4007, 4074, 4081, 4129, 4192, 4238, 4274, 4295, 4326, 4393,
  4423, 4498, 4532, 4539, 4557, 4578, 4594, 4625, 4646, 4701, 4707, 4715, 4724, 4741, 4742, 4823,
  4870, 4882, 4886, 4942, 4945, 4952, 4985, 5047, 5048, 5050, 5115, 5175, 5239, 5278, 5308, 5341,
  5372, 5420, 5441, 5456, 5488, 5570, 5603, 5618, 5725, 5766, 5779, 5814, 5822, 5832, 5834, 5849,
  5882, 5927, 6050, 6072, 6094, 6103, 6125, 6139, 6210, 6285, 6292, 6340, 6386, 6419, 6422, 6444,
  6477, 6492, 6502, 6563, 6584, 6628, 6640, 6649, 6661, 6673, 6680, 6695, 6736, 6757, 6809, 6824,
  6838, 6853, 6877, 6894, 6911, 6956, 7012, 7052, 7071, 7134, 7204, 7225, 7254, 7255, 7261, 7270,
  7311, 7347, 7371, 7382, 7384, 7398, 7399, 7403, 7532, 7545, 7550, 7565, 7587, 7629, 7665, 7680,
  7703, 7728, 7762, 7860, 7877, 7891, 7900, 7920, 7923, 7986, 7991, 7995, 8023, 8031, 8089, 8090,
  8135, 8148, 8195, 8213, 8301, 8314, 8318, 8400, 8420, 8421, 8425, 8457, 8498, 8509, 8515, 8540,
  8571, 8573, 8656, 8698, 8716, 8733, 8788, 8805, 8820, 8847, 8866, 8912, 8965, 9009, 9072, 9096,
  9097, 9114, 9154, 9176, 9180, 9198, 9305, 9329, 9480, 9506, 9519, 9553, 9564, 9567, 9603, 9604,
  9624, 9648, 9654, 9695, 9778, 9783, 9825, 9829, 9858, 9872, 9873, 9884, 9929,
]

fn is_sound(number: IceNumber) -> Bool {
  crossing = trials.by_hints(:ice(number))
  is_within_par = trials.is_within_par(:ice(number), crossing)
  if rerouted.has(number) { return is_within_par }
  is_within_par
    and 3 <= crossing.moves.size <= 6
    and numbered.par(number) == numbered.par_for(crossing.game.spent)
}

fn main() -> u8 {
  numbers = List.filled_by(numbered.last, i => i + 1)
  failed = parallel.filter(numbers, number => not is_sound(number))
  for number in failed {
    Console.print("The hints don't cross Ice {number} as they should.")
  }

  Console.print("{numbered.last - failed.size} of {numbered.last} are sound.")
  if failed.is_empty() { 0 } else { 1 }
}
