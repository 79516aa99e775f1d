// Measures README.md's table of firm, wrong fixes, and prints its rows.
import railmarks { Mark, Plan, Track }
import random
import ../helpers/marks { opposite }

const reading_count = 1_000_000

const plans: List<Plan> = [
  Plan { length: 40, protection: 1, window: 16 },
  Plan { length: 100, protection: 1, window: 20 },
  Plan { length: 300, protection: 1, window: 24 },
  Plan { length: 500, protection: 2, window: 32 },
  Plan { length: 10_000, protection: 2, window: 48 },
  Plan { length: 500, protection: 2 },
  Plan { length: 10_000, protection: 5 },
  Plan { length: 988_232, protection: 3 },
  Plan { length: 7_380_996, protection: 2 },
]

// Reads windows at random places, in both directions, each with this many marks misread and hidden
// at random. It returns how many gave a firm fix at another place.
fn count_firm_and_wrong(track: Track, misread: Int, hidden: Int) -> Int {
  window = track.window()
  offsets = List.filled_by(window, k => k)
  var rng = random.new(1), count = 0
  for _ in 0..reading_count {
    first = rng.below(track.length() - window + 1)
    var marks = offsets.map(k => track.plate(first + k))
    for damaged, k in rng.sample(offsets, misread + hidden) {
      marks[k] = if damaged < misread { opposite(marks[k]) } else { :hidden }
    }

    is_forward = rng.chance(0.5)
    if not is_forward { marks.reverse() }
    :found(fix) = track.locate(marks) else continue
    is_right = (fix.direction is :forward) == is_forward
      and fix.position == if is_forward { first + window - 1 } else { first }
    if fix.is_firm and not is_right { count += 1 }
  }

  count
}

fn main() {
  for plan in plans {
    track = Track.lay_out(plan)
    limit = track.correction_limit()

    // With as many hidden marks as the distance, no fix is firm.
    var worst_in_snow = 0
    for hidden in 1..track.distance {
      worst_in_snow = max(worst_in_snow, count_firm_and_wrong(track, limit + 1, hidden))
    }

    figures = [
      count_firm_and_wrong(track, limit + 1, 0),
      worst_in_snow,
      count_firm_and_wrong(track, plan.window / 2, 0),
    ]

    sizes = "{plan.window} | {plan.length.with_commas()}, {plan.protection} | {limit}"
    Console.print("| {sizes} | {figures.map(figure => figure.with_commas()).join(" | ")} |")
  }
}
