// How faint, how loud and how far out of balance a command may be.

import sluicetone { Command }
import sluicetone/wire { Wire }

import ./listening { commands_in, heard_on }

test "a command that's loud enough to clip is still heard" {
  amplitude = each(16_384.0, 32_767.0)
  for command in Command.all() {
    var wire = Wire.new(800)
    wire.add_command(command, amplitude, start: 0)
    expect commands_in(heard_on(wire, :plain)) == [command]
  }
}
