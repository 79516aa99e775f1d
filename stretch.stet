// A vehicle can't skip a plate, so however it turns, the plates that it has read most recently are
// all in a row around it.
import ./row { Window }

// Plates in a row, counted each way from the vehicle, which stands between two of them. It has only
// read plates that are ahead of it if it has turned back.
internal data Stretch { behind: Size = 0, ahead: Size = 0 }

internal inline fn Stretch.size(self) -> Int { @behind + @ahead }

// Crosses a plate that's new to the window. If that's full, the one furthest behind is dropped.
internal inline fn Stretch.grow(edit self, window: Window) {
  if @behind < window { @behind += 1 }
}

// Crosses a plate that's already in the window, though it may be new to this stretch.
internal inline fn Stretch.cross(edit self) {
  if @ahead > 0 { @ahead -= 1 }
  @behind += 1
}

internal inline fn Stretch.turn_back(edit self) { swap(edit @behind, edit @ahead) }
