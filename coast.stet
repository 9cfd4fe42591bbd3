// Tells each feedback loop how long it may coast before its next measurement and command, and
// shares a link's slots among the loops.

pub module

import ./model

pub type Loop = model.Loop
pub type Flaw = model.Flaw
