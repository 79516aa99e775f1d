// Lays out a row of long and short plates from which a vehicle can recover its position and
// direction, even when some are misread or hidden.

pub module

import ./layout
import ./reading
import ./register
import ./row
import ./track
import ./tracker

pub type Plan = track.Plan
pub type Register = register.Register
pub type Window = row.Window
pub type Refusal = track.Refusal
pub type Track = track.Track
pub type Mark = reading.Mark
pub type Answer = track.Answer
pub type Fix = track.Fix
pub type Direction = layout.Direction
pub type Doubt = track.Doubt
pub type Tracker = tracker.Tracker
pub type Reckoning = tracker.Reckoning
pub type Passes = tracker.Passes
pub type Counts = tracker.Counts
pub type PlateCount = tracker.PlateCount
pub type CountsRefusal = tracker.CountsRefusal

// These are for reading the claims, and for writing your own.
pub type Place = layout.Place
pub type Layout = layout.Layout

pub const max_length = row.max_length
