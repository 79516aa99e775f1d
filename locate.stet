// Finds the one place that fits a window of marks.
part of track

// `position` is the plate that was read last. `misread` and `hidden` count marks in the window.
pub data Fix { position: Int, direction: Direction, misread: Int, hidden: Int }

// A place fits if the window's visible marks differ from it in no more than the correction limit.
pub type Doubt = too_few_marks | nothing_fits | several_fit
pub type Answer = found(Fix) | unknown(Doubt)

// Says where a vehicle is that has just read these marks, oldest first. Only the last window of
// them counts.
pub fn Track.locate(self, marks: [Mark]) -> Answer {
  claim (result == :unknown(:too_few_marks)) == (marks.size < @window())
  claim @is_plausible(result)

  if marks.size < @window() { return :unknown(:too_few_marks) }

  var reading = Reading {}
  for mark in marks.last_items(@window()) { reading.push(mark, @row.window) }
  @answer(@search(reading), reading)
}

// `only` holds the start of the window that fits.
internal type Fits = no_place | only(Int) | several

internal simd fn Track.search(self, reading: Reading) -> Fits {
  claim if result is :only(start) { @is_fit(start, reading) }

  // With this little to go on, every place fits, and even the shortest track has two.
  if reading.seen.count_ones() <= @correction_limit() { return :several }

  var fits = Fits.no_place
  @index.each_candidate(reading, start => {
    if not @is_fit(start, reading) { return true }
    if fits is :only(other) and other != start {
      fits = :several
      return false
    }

    fits = :only(start)
    not @is_certain(start, reading)
  })

  fits
}

internal inline fn Track.is_fit(self, start: Int, reading: Reading) -> Bool {
  @row.has_window(start) and @misread_count(start, reading) <= @correction_limit()
}

// Whether this window fits so well that no other can. Another differs from it in `distance` marks,
// and only those that are misread or hidden here can fail to count against that other.
internal inline fn Track.is_certain(self, start: Int, reading: Reading) -> Bool {
  @is_fit(start, reading)
    and @misread_count(start, reading) + reading.hidden_count(@row.window)
      < @distance - @correction_limit()
}

inline fn Track.misread_count(self, start: Int, reading: Reading) -> Int {
  reading.misreads(@row.window_at(start)).count_ones()
}

internal inline fn Track.answer(self, fits: Fits, reading: Reading) -> Answer {
  match fits {
    :no_place => :unknown(:nothing_fits)
    :several => :unknown(:several_fit)
    :only(start) => {
      place = @row.place_after(start)
      :found(Fix {
        position: place.position,
        direction: place.direction,
        misread: @misread_count(start, reading),
        hidden: reading.hidden_count(@row.window),
      })
    }
  }
}

// A fix is on the track, has a whole window of plates behind it, and is within the limit.
pub spec fn Track.is_plausible(self, answer: Answer) -> Bool {
  if answer is :found(fix) {
    behind = if fix.direction is :forward { fix.position + 1 } else { @length() - fix.position }
    0 <= fix.position < @length() and behind >= @window() and fix.misread <= @correction_limit()
  } else {
    true
  }
}
