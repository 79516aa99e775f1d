// Finds the one place that fits a window of marks.
part of track

// `position` is the plate that was read last. `misread` and `hidden` count marks in the window.
// A fix is firm if twice `misread`, plus `hidden`, is less than the track's distance. Otherwise
// snow has left too little to check it by.
pub data Fix { position: Int, direction: Direction, misread: Int, hidden: Int, is_firm: Bool }

// Why there's no fix at all. A place fits if the window's visible marks differ from it in no more
// than the correction limit.
pub type Doubt = too_few_marks | nothing_fits | several_fit
pub type Answer = found(Fix) | unknown(Doubt)

// Says where a vehicle is that has just read these marks, oldest first. Only the last window of
// them counts.
pub fn Track.locate(self, marks: [Mark]) -> Answer {
  claim (result == :unknown(:too_few_marks)) == (marks.size < @window())
  claim @is_plausible(result)
  claim @is_answer(result, marks)
  claim @is_exact_within_limit(result, marks) and @never_misleads(result, marks)
  claim (result == :unknown(:several_fit)) == @do_several_fit(marks)
  claim never panics
  claim terminates

  if marks.size < @window() { return :unknown(:too_few_marks) }

  var reading = Reading {}
  last = marks.last_items(@window())
  for at, mark in last {
    invariant reading.holds(last[..at], @row.window)

    reading.push(mark, @row.window)
  }

  fits = @search(reading)
  proof outcome_keeps_promises(self, fits, reading, marks)
  @answer(fits, reading)
}

// `only` holds the start of the window that fits.
internal type Fits = no_place | only(Int) | several

// Whether this window is one of those that were found to fit.
spec fn Fits.has(self, start: Int) -> Bool {
  self is :several or self is :only(own) and own == start
}

// Whether what was found does fit.
spec fn Track.is_real(self, fits: Fits, reading: Reading) -> Bool {
  match fits {
    :no_place => true
    :only(start) => @is_fit(start, reading)
    :several => any a: Int {
      any b: Int { a != b and @is_fit(a, reading) and @is_fit(b, reading) }
    }
  }
}

// Whether it's what a look at every window would find.
internal spec fn Track.is_outcome(self, fits: Fits, reading: Reading) -> Bool {
  @is_real(fits, reading) and every start: Int {
    if @is_fit(start, reading) { fits.has(start) }
  }
}

internal simd fn Track.search(self, reading: Reading) -> Fits {
  proved require reading.is_tidy(@row.window)
  claim @is_outcome(result, reading)

  // With this little to go on, every place fits, and even the shortest track has two.
  if reading.seen.count_ones() <= @correction_limit() {
    proof everything_fits(self, reading)
    return :several
  }

  var fits = Fits.no_place, rest = reading.seen
  for pieces_left in reverse 1..@correction_limit() + 2 {
    // A window that fits and hasn't been found is misread in each piece so far.
    invariant @is_real(fits, reading) and (rest & ~reading.seen) == 0
    invariant every start: Int {
      if @is_fit(start, reading) and not fits.has(start) {
        (reading.misreads(@row.window_at(start)) & rest).count_ones() < pieces_left - 1
      }
    }

    piece = pieces.cut(rest, pieces_left, @index.key_bits)
    proof cutting_a_piece(rest, piece)
    rest ^= piece
    if @try_piece(reading, piece, edit fits) { break }
  }

  fits
}

// Tries each window that may agree with the piece, and returns true if that settles the search.
inline fn Track.try_piece(self, reading: Reading, piece: u64, edit fits: Fits) -> Bool {
  proved require reading.is_tidy(@row.window) and is_piece(piece, reading.seen, @index.key_bits)
  proved require @is_real(fits, reading)
  claim @is_real(fits, reading) and (not result or @is_outcome(fits, reading))
  claim every start: Int {
    if @is_fit(start, reading) and not fits.has(start) {
      not (old fits).has(start) and (reading.misreads(@row.window_at(start)) & piece) != 0
    }
  }

  // The piece may have hidden marks inside it, so try each way of filling them in.
  probe = @index.probe(reading, piece)
  var filling = probe.gaps
  loop {
    invariant @is_real(fits, reading) and (filling & ~probe.gaps) == 0
    invariant every start: Int {
      if @is_fit(start, reading) and not fits.has(start) {
        not (old fits).has(start) and @is_left(start, reading, piece, probe, filling)
      }
    }

    decreases filling

    offsets = @index.offsets_of(Int(probe.known | filling), probe.span)
    if @try_offsets(reading, offsets, probe.first, edit fits) { return true }
    prove every start: Int {
      if @is_fit(start, reading) and not fits.has(start) {
        probe.part_of(@row.window_at(start)) != (probe.known | filling)
      }
    } by {
      part_is_indexed(@row, start, probe)
    }

    if filling == 0 { return false }

    // Counting down within the gaps skips no filling.
    prove every marks: u64 {
      if (marks & probe.gaps) < filling { (marks & probe.gaps) <= ((filling - 1) & probe.gaps) }
    }

    filling = (filling - 1) & probe.gaps
  }
}

// Tries the windows that start `first` marks before these offsets, and returns true if that settles
// the search. Many aren't near the reading, or aren't windows at all.
inline fn Track.try_offsets(
  self,
  reading: Reading,
  offsets: [u32],
  first: Int,
  edit fits: Fits,
) -> Bool {
  proved require reading.is_tidy(@row.window) and @is_real(fits, reading)
  claim @is_real(fits, reading) and (not result or @is_outcome(fits, reading))
  claim every start: Int {
    if @is_fit(start, reading) and not fits.has(start) {
      not (old fits).has(start) and every offset in offsets { offset - first != start }
    }
  }

  for offset in offsets {
    start = Int(offset) - first
    if not @is_fit(start, reading) { continue }
    if fits is not :no_place and fits != :only(start) {
      fits = :several
      return true
    }

    fits = :only(start)
    if @is_certain(start, reading) {
      proof certain_is_outcome(self, start, reading)
      return true
    }
  }

  false
}

internal inline fn Track.is_fit(self, start: Int, reading: Reading) -> Bool {
  @row.has_window(start) and @misread_count(start, reading) <= @correction_limit()
}

// Whether this window fits so well that no other can. Another differs from it in `distance` marks,
// and only those that are misread or hidden here can fail to count against that other.
internal inline fn Track.is_certain(self, start: Int, reading: Reading) -> Bool {
  @is_fit(start, reading)
    and @misread_count(start, reading) + reading.hidden_count(@row.window)
      < @distance - @correction_limit()
}

internal inline fn Track.is_firm(self, start: Int, reading: Reading) -> Bool {
  2 * @misread_count(start, reading) + reading.hidden_count(@row.window) < @distance
}

inline fn Track.misread_count(self, start: Int, reading: Reading) -> Int {
  reading.misreads(@row.window_at(start)).count_ones()
}

// `ahead` counts the plates of the window that a vehicle has yet to cross again after a turn.
internal inline fn Track.answer(self, fits: Fits, reading: Reading, ahead: Size = 0) -> Answer {
  match fits {
    :no_place => :unknown(:nothing_fits)
    :several => :unknown(:several_fit)
    :only(start) => {
      place = @row.place_at(start + @window() - 1 - ahead)
      :found(Fix {
        position: place.position,
        direction: place.direction,
        misread: @misread_count(start, reading),
        hidden: reading.hidden_count(@row.window),
        is_firm: @is_firm(start, reading),
      })
    }
  }
}
