// What the claims say of the reckoned place. None of it is built.
part of tracker

pub spec fn Reckoning.place(self) -> Place { Place { position: @position, direction: @direction } }
