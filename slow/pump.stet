// Checks that five hours of the pump imitate no command, alone or with chatter, as README.md says.
// It takes five minutes of processor time, so the gate leaves it out. Run it with
//
//   stet build slow/pump.stet -o tmp/pump && tmp/pump

import ../survey/trials { backgrounds, full_minutes, imitations, name_of }

fn main() -> u8 {
  var count = 0
  for background in backgrounds.filter(noises => noises.has(:pump)) {
    heard = imitations(background, full_minutes)
    Console.print("{full_minutes} minutes of {name_of(background)} imitated {heard.size} commands")
    count += heard.size
  }

  if count == 0 { 0 } else { 1 }
}
