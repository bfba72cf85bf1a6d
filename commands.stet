// The commands, and the tones that stand for them. A command is one low tone, which names a sluice,
// played together with one high tone, which says what that sluice should do.
//
// The tones are all above 1 kHz. A vowel has much of its energy below that, so it can seldom put
// most of it in a pair. Counted in hundreds of hertz, no two tones have a common factor, so none is
// a harmonic of another. goertzel.stet relies on those numbers being odd.

// Samples in a second.
pub const sample_rate = 8000

pub table Sluice | hertz: Int {
  north          | 1100
  east           | 1300
  south          | 1700
  west           | 1900
}

pub table Action | hertz: Int {
  open           | 2300
  close          | 2500
  hold           | 2900
  flush          | 3100
}

pub data Command { sluice: Sluice, action: Action }

pub Command is Shown {
  fn text(self) -> Text { "{@sluice.name} {@action.name}" }
}

// All sixteen commands.
pub fn Command.all() -> List<Command> {
  Sluice.all.flat_map(sluice => Action.all.map(action => Command { sluice, action }))
}
