// Moves a range of keyed data from one owner to another while writes continue.

pub module

import ./src/keys

pub type Key = keys.Key
pub type Value = keys.Value
pub type Range = keys.Range
