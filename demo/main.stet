// A rack railway in winter. A railcar shuttles along the line, past two bent plates and through a
// snowdrift, with a sensor that sometimes misreads, and works out where it is from the plates
// alone.
import railmarks { Answer, Direction, Mark, Plan, Track, Tracker }
import random

const length = 6_000
const bent_plates = [1_234, 4_321]
const plates_per_column = 100

// The drift covers the plates from `drift_start` up to `drift_end`.
data Trip {
  weather: Text,
  direction: Direction,
  snow: F64,
  drift_start: Int = 0,
  drift_end: Int = 0,
}

const trips: List<Trip> = [
  Trip { weather: "clear", direction: :forward, snow: 0.0 },
  Trip { weather: "flurries", direction: :backward, snow: 0.05 },
  Trip { weather: "a drift", direction: :forward, snow: 0.1, drift_start: 2_500, drift_end: 3_100 },
  Trip { weather: "blizzard", direction: :backward, snow: 0.45 },
  Trip { weather: "thaw", direction: :forward, snow: 0.01 },
]

fn sense(track: Track, position: Int, trip: Trip, edit rng: random.Rng) -> Mark {
  if trip.drift_start <= position < trip.drift_end or rng.chance(trip.snow) { return :hidden }
  is_misread = bent_plates.has(position) or rng.chance(0.002)
  if (track.plate(position) is :long) != is_misread { :long } else { :short }
}

// Drives from one end to the other, and returns the answer that was given at each plate.
fn drive(edit tracker: Tracker, trip: Trip, edit rng: random.Rng) -> List<Answer> {
  tracker.restart()  // The railcar has just turned back.
  var answers = List<Answer>()
  for step in 0..length {
    position = if trip.direction is :forward { step } else { length - 1 - step }
    answers.push(tracker.read(sense(tracker.track, position, trip, edit rng)))
  }

  if trip.direction is :backward { answers.reverse() }
  answers
}

fn symbol(answers: [Answer], direction: Direction) -> Text {
  known = answers.count(answer => answer is :found(_))
  if known == 0 { return "?" }
  if known < answers.size { return "." }
  if direction is :forward { ">" } else { "<" }
}

fn print_trip(trip: Trip, answers: [Answer]) {
  var exact = 0, wrong = 0
  for position, answer in answers {
    :found(fix) = answer else continue
    if fix.position == position and fix.direction == trip.direction {
      exact += 1
    } else {
      wrong += 1
    }
  }

  line = answers.chunks(plates_per_column).map(part => symbol(part, trip.direction)).join("")
  Console.print("{trip.weather.pad_end(8)} |{line}| {exact} exact, {wrong} wrong")
}

fn main() {
  track = Track.lay_out(Plan { length, protection: 5 })
  first_plates = List.filled_by(60, at => if track.plate(at) is :long { "=" } else { "-" }).join("")
  Console.print("{length} plates, which begin {first_plates}")
  Console.print("Any two windows of {track.window()} differ in at least {track.distance} plates.")
  Console.print("So {track.correction_limit()} in each can be misread or hidden.")
  Console.print(
    "\nEach column is {plates_per_column} plates: < or > always known, . partly known, ? unknown"
  )

  var tracker = Tracker.new(track), rng = random.new(1)
  for trip in trips { print_trip(trip, drive(edit tracker, trip, edit rng)) }
  Console.print("\nPlates to inspect: {tracker.faulty_plates()}")

  _ = Track.lay_out(Plan { length: 50_000, protection: 5 }) catch refusal {
    Console.print("An extension to 50000 plates is refused: {refusal}.")
    return
  }
}
