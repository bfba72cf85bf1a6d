const a = Command { sluice: :north, action: :open }
const b = Command { sluice: :north, action: :close }

// Each character stands for a block, in the input and in the result. A dot means no command.
fn confirmations(blocks: Str) -> Text {
  var tracker = Tracker.new(), marks = ""
  for block in blocks.bytes {
    heard: Command? = match block {
      'a' => a
      'b' => b
      else => none
    }

    confirmed = tracker.advance(heard)
    marks.add(if confirmed == a { "a" } else if confirmed == b { "b" } else { "." })
  }

  marks
}

test confirmations {
  "aaaa...."           => "........"
  "aaaaa..."           => "....a..."
  "..aaaaaaaaaaaaaaaa" => "......a..........."
  "aaaa.aaaa.aaaa"     => ".............."
  "aaabbaaabb"         => ".........."
  "aaaaabbbbbaaaaa"    => "....a....b....a"
  "aaaaa...aaaaa"      => "....a........"
  "aaaaa....aaaaa"     => "....a........a"
  "aaaaa...a...aaaaa"  => "....a............"
  "aaaaabbbaaaaa"      => "....a........"
  "aaaaabbbbaaaaa"     => "....a........a"
}

// The plain version looks back over all that was heard. A command is confirmed when it has just
// filled five blocks, unless it was confirmed before and hasn't since been missing from four.
fn plain_confirmations(blocks: Str) -> Text {
  var marks = ""
  for at, block in blocks.bytes {
    has_lasted = block != '.' and at >= 4 and blocks.bytes[at - 4..at].all(other => other == block)
    is_new = match marks.bytes.find_last(block) {
      some(before) => blocks.bytes[before..at].split(block).any(gap => gap.size >= 4)
      none => true
    }

    marks.add(if has_lasted and is_new { blocks[at..at + 1] } else { "." })
  }

  marks
}

type Sound = first | second | neither
type Length = Int where 1 <= it <= 7

test "the tracker agrees with a plain version" (runs: List<(Sound, Length)>) {
  var blocks = ""
  for (sound, length) in runs {
    block = match sound {
      :first => "a"
      :second => "b"
      :neither => "."
    }

    blocks.add(block.repeat(length))
  }

  expect confirmations(blocks) == plain_confirmations(blocks)
}
