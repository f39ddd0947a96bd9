// The vote that both kinds of spike are found by.

// A value stands out if it differs from at least two of its peers, and from more than half of them.
// That leaves alone both sides of a shear layer, and the neighbors of a spike.
pub fn is_most(differing: Int, peers: Int) -> Bool { differing >= 2 and differing * 2 > peers }
