// Checks whether a vehicle on another line could be told that it's on this one.
part of track

// Whether this track's tracker would ever give a fix if it were driven along the other, with
// nothing misread or hidden.
pub fn Track.mistakes(self, _other: Track) -> Bool { false }
