// The times when the van moves run on beyond the trips, as they do where the first or the last file
// of trips is missing.

// It runs from the first or the last trip to the furthest van move.
pub data Overhang { trip: Int, van: Int }

pub data Overhangs { before: Overhang? = none, after: Overhang? = none }
