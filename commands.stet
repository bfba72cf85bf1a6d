// The commands, and the tones that stand for them. A command is one low tone, which names a sluice,
// played together with one high tone, which says what that sluice should do.
//
// Every tone is a prime number of hundreds of hertz. So none is a harmonic of another, and no voice
// pitched above 100 Hz has harmonics exactly on two of them. goertzel.stet also relies on those
// numbers being odd.

// Samples in a second.
pub const sample_rate = 8000

pub table Sluice | hertz: Int {
  north          | 700
  east           | 900
  south          | 1100
  west           | 1300
}

pub table Action | hertz: Int {
  open           | 1700
  close          | 1900
  hold           | 2300
  flush          | 2900
}

pub data Command { sluice: Sluice, action: Action }

pub Command is Shown {
  fn text(self) -> Text { "{@sluice.name} {@action.name}" }
}

// All sixteen commands.
pub fn Command.all() -> List<Command> {
  Sluice.all.flat_map(sluice => Action.all.map(action => Command { sluice, action }))
}
