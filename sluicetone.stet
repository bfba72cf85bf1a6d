// Recognises two-tone sluice commands on a wire that also carries voices and the drone of pumps.

pub module

import ./commands

pub type Sluice = commands.Sluice
pub type Action = commands.Action
pub type Command = commands.Command

// Samples in a second.
pub const sample_rate = commands.sample_rate
