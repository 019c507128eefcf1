# Which Bloom Made This Honey

An HTTP service on Postgres that follows honey boxes across a beekeeper's moves, and estimates how much each site and bloom gave to every drum.
