// The two redundant network paths.
pub type Side = a | b
