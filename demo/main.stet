// A rack railway in winter. A railcar shuttles along the line, past two bent plates and through a
// snowdrift, with a sensor that sometimes misreads, and works out where it is from the plates
// alone. It keeps its place when it turns at each end, and counts its way through the drift.
import railmarks { Direction, Mark, Place, Plan, Reckoning, Track, Tracker }
import random

const length = 6_000
const bent_plates = [1_234, 4_321]
const plates_per_column = 100

// The drift covers the plates from `drift_start` up to `drift_end`.
data Trip {
  weather: Text,
  direction: Direction,
  snow: F64,
  drift_start: Int = 0,
  drift_end: Int = 0,
}

const trips: List<Trip> = [
  Trip { weather: "clear", direction: :forward, snow: 0.0 },
  Trip { weather: "flurries", direction: :backward, snow: 0.05 },
  Trip { weather: "a drift", direction: :forward, snow: 0.1, drift_start: 2_500, drift_end: 3_100 },
  Trip { weather: "blizzard", direction: :backward, snow: 0.45 },
  Trip { weather: "thaw", direction: :forward, snow: 0.01 },
]

fn sense(track: Track, position: Int, trip: Trip, edit rng: random.Rng) -> Mark {
  if trip.drift_start <= position < trip.drift_end or rng.chance(trip.snow) { return :hidden }
  is_misread = bent_plates.has(position) or rng.chance(0.002)
  if (track.plate(position) is :long) != is_misread { :long } else { :short }
}

// What the tracker said at one plate.
data Sighting { fix: Place?, reckoning: Reckoning? }

// Drives from one end to the other and turns back. It returns a sighting for each plate, in order.
fn drive(edit tracker: Tracker, trip: Trip, edit rng: random.Rng) -> List<Sighting> {
  var sightings = List<Sighting>()
  for step in 0..length {
    position = if trip.direction is :forward { step } else { length - 1 - step }
    fix = match tracker.read(sense(tracker.track, position, trip, edit rng)) {
      :found(found) => some(Place { position: found.position, direction: found.direction })
      :unknown(_) => none
    }

    sightings.push(Sighting { fix, reckoning: tracker.reckoned_place() })
  }

  tracker.turn_back()
  if trip.direction is :backward { sightings.reverse() }
  sightings
}

fn symbol(places: [Place?], direction: Direction) -> Text {
  known = places.count(place => place is not none)
  if known == 0 { return "?" }
  if known < places.size { return "." }
  if direction is :forward { ">" } else { "<" }
}

fn print_row(title: Str, direction: Direction, places: [Place?]) {
  var exact = 0, wrong = 0
  for position, given in places {
    place = given else continue
    if place == Place { position, direction } { exact += 1 } else { wrong += 1 }
  }

  line = places.chunks(plates_per_column).map(part => symbol(part, direction)).join("")
  Console.print("{title.pad_end(10)} |{line}| {exact} exact, {wrong} wrong")
}

fn print_trip(trip: Trip, sightings: [Sighting]) {
  print_row(trip.weather, trip.direction, sightings.map(sighting => sighting.fix))
  reckoned = sightings.map(sighting => {
    sighting.reckoning.map(now => Place { position: now.position, direction: now.direction })
  })

  print_row("  reckoned", trip.direction, reckoned)
  if sightings[trip.drift_start..trip.drift_end].last()?.reckoning is some(now) {
    Console.print(
      "  Deep in the drift, it's reckoned at {now.position}, {now.marks_since_fix} marks after a firm fix."
    )
  }
}

fn main() {
  track = Track.lay_out(Plan { length, protection: 5 })
  first_plates = List.filled_by(60, at => if track.plate(at) is :long { "=" } else { "-" }).join("")
  Console.print("{length} plates, which begin {first_plates}")
  Console.print("Any two windows of {track.window()} differ in at least {track.distance} plates.")
  Console.print("So {track.correction_limit()} in each can be misread or hidden.")
  Console.print(
    "\nEach column is {plates_per_column} plates: < or > always known, . partly known, ? unknown"
  )
  Console.print("Each trip has a row for the answers, and one for the reckoned place.")

  var tracker = Tracker.new(track), rng = random.new(1)
  for trip in trips { print_trip(trip, drive(edit tracker, trip, edit rng)) }
  Console.print("\nPlates to inspect: {tracker.faulty_plates()}")

  _ = Track.lay_out(Plan { length: 50_000, protection: 5 }) catch refusal {
    Console.print("A plan for a new line of 50000 plates is refused: {refusal}.")
    return
  }
}
