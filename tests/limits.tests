// Limits that README.md gives, and that the owner has accepted. They aren't wishes.

import sluicetone { Command, Kind }
import sluicetone/wire { Wire }

import ./sounds { heard_for, reports_of }

const north_open = Command { sluice: :north, action: :open }

fn wire_with_bursts(bursts: [(Size, Size)]) -> Wire {
  var wire = Wire.new(1200)
  for (start, length) in bursts { wire.add_command(north_open, 3000.0, start, length) }
  wire
}

test "two bursts that are each too short are one command with a dropout, if they're close" {
  kind = each(Kind.all)
  (first, second): ((Size, Size), (Size, Size)) = ((0, 220), (260, 160))
  expect heard_for(north_open, kind, wire_with_bursts([first])) == []
  expect heard_for(north_open, kind, wire_with_bursts([second])) == []
  expect heard_for(north_open, kind, wire_with_bursts([first, second]))
    == reports_of(north_open, [0])
}
