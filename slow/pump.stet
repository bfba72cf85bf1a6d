// Checks that five hours of the pump alone imitate no command, as README.md says. It takes two
// minutes of processor time, so the gate leaves it out. Run it with
//
//   stet build slow/pump.stet -o tmp/pump && tmp/pump

import ../survey/trials { full_minutes, imitations }

fn main() -> u8 {
  heard = imitations(:pump, full_minutes)
  Console.print("{full_minutes} minutes of the pump imitated {heard.size} commands")
  if heard.is_empty() { 0 } else { 1 }
}
