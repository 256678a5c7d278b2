// The type of what only adds up over a run, such as bytes and blocks.

pub type Count = Int where it >= 0
