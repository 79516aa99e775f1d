# railmarks

Lays out a row of long and short plates from which a vehicle can recover its position and
direction, even when some are misread or hidden.
