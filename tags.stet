// Tells one Heaps from another. Every id and reference carries the tag of the one that made it.
// The caller chooses it, since a package has no globals and would need a grant to draw one.
pub type Tag = u32
