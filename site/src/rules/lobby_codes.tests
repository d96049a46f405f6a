// Lobbies that several tests use, each in the code that the workshop and its links write.

// Palms on three sides of the mat shut Ada in, which keeps Ben on the coach.
pub const shut_in = "k4d8b3c4b5"

// With no doors, all five guests are still walking after 1,000 beats.
pub const undecided = "g0j0a1g8i0e4g3c2g1j5b1"
