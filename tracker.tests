const a = Command { sluice: :north, action: :open }
const b = Command { sluice: :north, action: :close }
const s = Command { sluice: :south, action: :open }

// A block by the energies of its four tones and of all else, in thousands.
fn block_with(north: u32, open: u32, close: u32, noise: u32, south: u32 = 0) -> Energies {
  Energies {
    total: 1000 * (Int(north) + open + close + noise + south),
    sluices: [1000 * Int(north), 0, 1000 * Int(south), 0],
    actions: [1000 * Int(open), 1000 * Int(close), 0, 0],
  }
}

// Each character stands for a kind of block.
table energies_of(block: u8) -> Energies {
  'a'  => block_with(6400, 12_800, 0, noise: 0)
  'b'  => block_with(6400, 0, 12_800, noise: 0)
  'f'  => block_with(400, 400, 0, noise: 0)           // `a` counts, but faintly
  'B'  => block_with(64_000, 1600, 64_000, noise: 0)  // `b` counts, over an eighth of `a`
  '#'  => block_with(6400, 12_800, 0, noise: 90_000)  // `a` is covered
  '~'  => block_with(800, 1600, 0, noise: 90_000)     // an eighth of `a` is covered
  'l'  => block_with(799, 12_800, 0, noise: 90_000)   // its sluice's tone is under an eighth
  'h'  => block_with(6400, 1599, 0, noise: 90_000)    // its action's tone is
  's'  => block_with(0, 12_800, 0, noise: 0, south: 6400)
  'S'  => block_with(800, 64_000, 0, noise: 0, south: 64_000)  // `s` counts, over an eighth of `a`
  else => block_with(0, 0, 0, noise: 0)
}

fn plain(whole: Energies) -> Reading { Reading { chosen: whole, left: whole } }

// The result has a character for each block too. A dot means that it confirms no command.
fn confirmations(blocks: Str) -> Text { confirmations_for(none, blocks) }

fn confirmations_for(sluice: Sluice?, blocks: Str) -> Text {
  var tracker = Tracker.new(sluice), marks = ""
  for block in blocks.bytes {
    marks.add(mark_of(tracker.advance(plain(energies_of(block)))))
  }

  marks
}

fn mark_of(confirmed: Command?) -> Str {
  if confirmed == a {
    "a"
  } else if confirmed == b {
    "b"
  } else if confirmed == s {
    "s"
  } else {
    "."
  }
}

test confirmations {
  "aaaa...."           => "........"
  "aaaaa..."           => "....a..."
  "..aaaaaaaaaaaaaaaa" => "......a..........."
  "aaaa.aaaa.aaaa"     => ".............."
  "aaabbaaabb"         => ".........."
  "aaaaabbbbbaaaaa"    => "....a....b....a"
  "aaaaa...aaaaa"      => "....a........"
  "aaaaa....aaaaa"     => "....a........a"
  "aaaaa...a...aaaaa"  => "....a............"
  "aaaaabbbaaaaa"      => "....a........"
  "aaaaabbbbaaaaa"     => "....a........a"
}

test "a command is held while it counts, or both its tones keep an eighth of their energy" {
  expect confirmations("aaaaa######aaaaa") == "....a..........."
  expect confirmations("aaaaa~~~~~~aaaaa") == "....a..........."
  expect confirmations("aaaaaffffffaaaaa") == "....a..........."
  expect confirmations("aaaaalll~lllaaaaa") == "....a............"
  expect confirmations("aaaaallllaaaaa") == "....a........a"
  expect confirmations("aaaaahhhhaaaaa") == "....a........a"
  expect confirmations("aaaaalhlhaaaaa") == "....a........a"
}

test "six blocks release a command if nothing counts in them, and only two neighbors aren't idle" {
  expect confirmations("aaaaa...~...aaaaa") == "....a...........a"
  expect confirmations("aaaaa..##..aaaaa") == "....a..........a"
  expect confirmations("aaaaa.##..##..aaaaa") == "....a.............a"
  expect confirmations("aaaaa..###..aaaaa") == "....a............"
  expect confirmations("aaaaa..#..aaaaa") == "....a.........."
  expect confirmations("aaaaa#..#..#aaaaa") == "....a............"
  expect confirmations("aaaaa...#.#aaaaa") == "....a..........."
  expect confirmations("aaaaa..#a..aaaaa") == "....a..........."
  expect confirmations("aaaaa..##.laaaaa") == "....a..........."
}

test "a command's held energies are the confirming block's, and not an earlier or a later one's" {
  expect confirmations("ffffallllaaaaa") == "....a........a"
  expect confirmations("aaaafllllaaaaa") == "....a........."
  expect confirmations("aaaaafllllaaaaa") == "....a.........a"
  expect confirmations("fffffallllaaaaa") == "....a.........."
}

test "a different command releases the held one only by being confirmed" {
  expect confirmations("aaaaaBBBBaaaaa") == "....a........."
  expect confirmations("aaaaaBBBBBaaaaa") == "....a....b....a"
}

test "another sluice's command isn't confirmed, and releases the held one only if its tones go" {
  expect confirmations_for(:north, "aaaaaSSSSSaaaaa") == "....a.........."
  expect confirmations_for(:south, "aaaaaSSSSSaaaaa") == ".........s....."
  expect confirmations_for(none, "aaaaaSSSSSaaaaa") == "....a....s....a"
  expect confirmations_for(:north, "aaaaasssaaaaa") == "....a........"
  expect confirmations_for(:north, "aaaaassssaaaaa") == "....a........a"
}

test "a tracker for one sluice releases the held command when it confirms a different one" {
  expect confirmations_for(:north, "aaaaaBBBBBaaaaa") == "....a....b....a"
}

test "another sluice's command breaks a run" {
  expect confirmations_for(:north, "aaaasaaaaSaaaa") == ".............."
}

test "still sounding never helps to confirm a command, or to hold one that was released" {
  expect confirmations("aaaa#aaaa#") == ".........."
  expect confirmations("aaaaa....##aaaaa") == "....a..........a"
}

// Whether `a` is still held after four blocks of `between`.
fn is_held_through(between: Reading, confirming: Reading = plain(energies_of('a'))) -> Bool {
  var tracker = Tracker.new(none), count = 0
  for reading in List.filled(5, confirming) + List.filled(4, between) + List.filled(5, confirming) {
    if tracker.advance(reading) == a { count += 1 }
  }

  count == 1
}

test "in a calm block, the action's tone has to be in what's left, and the sluice's in either" {
  expect is_held_through(Reading { chosen: energies_of('.'), left: energies_of('~') })
  expect is_held_through(Reading { chosen: energies_of('h'), left: energies_of('l') })
  expect not is_held_through(Reading { chosen: energies_of('#'), left: energies_of('h') })
  expect not is_held_through(Reading { chosen: energies_of('l'), left: energies_of('l') })
}

test "a block is calm until the rest of what's left has 16 times the energy of the action's tone" {
  (noise, is_calm) = each((u32(16 * 12_800), true), (u32(16 * 12_800 + 1), false))
  (both, neither) = (block_with(6400, 12_800, 0, noise), block_with(0, 0, 0, noise))
  expect is_held_through(Reading { chosen: neither, left: both }) == is_calm
  expect is_held_through(Reading { chosen: both, left: neither }) == not is_calm
}

test "a command's held energies are of what was left, but an idle block holds nothing" {
  confirming = Reading { chosen: energies_of('a'), left: block_with(80, 80, 0, noise: 0) }
  expect is_held_through(plain(block_with(10, 10, 0, noise: 30)), confirming)
  expect not is_held_through(plain(block_with(10, 10, 0, noise: 29)), confirming)
}

// The plain version looks back over all the blocks. A command is confirmed when it has just counted
// in five, unless it was the last to be confirmed and hasn't since stopped sounding for four,
// or met a lull. If a sluice is named, no other's command is confirmed.
fn plain_confirmations(sluice: Sluice?, blocks: Str) -> Text {
  measured = blocks.bytes.map(block => energies_of(block))
  var marks = ""
  for at, energies in measured {
    heard = command_in(energies)
    has_lasted = at >= 4 and measured[at - 4..at].all(other => command_in(other) == heard)
    is_held = marks.bytes.find_last_where(mark => mark != '.') is some(last)
      and command_in(measured[last]) == heard
      and longest_stop(measured[last..at]) < 4
      and not has_lull(measured[last..at])
    is_foreign = sluice is not none and heard?.sluice != sluice
    marks.add(mark_of(if has_lasted and not is_held and not is_foreign { heard } else { none }))
  }

  marks
}

// The most blocks in a row in which the command that the first one confirmed isn't sounding.
fn longest_stop(blocks: [Energies]) -> Int {
  command = command_in(blocks[0]) else panic("a block that confirms a command holds it")
  (sluice, action) = (Int(command.sluice), Int(command.action))
  stops = blocks.split_where(block => {
    command_in(block) == command
      or (8 * block.sluices[sluice] >= blocks[0].sluices[sluice]
        and 8 * block.actions[action] >= blocks[0].actions[action])
  })

  stops.map(stop => stop.size).max() else 0
}

fn has_lull(blocks: [Energies]) -> Bool {
  for end in 6..=blocks.size {
    six = blocks[end - 6..end]
    noisy = [0, 1, 2, 3, 4, 5].filter(at => six[at].total >= 50_000)
    is_one_click = noisy.size <= 1 or noisy == [noisy[0], noisy[0] + 1]
    if is_one_click and six.all(block => command_in(block) is none) { return true }
  }

  false
}

const block_kinds = "abfB#~lhsS."

type Kind = Int where 0 <= it < block_kinds.size
type Length = Int where 1 <= it <= 7

test "the tracker agrees with a plain version" (runs: List<(Kind, Length)>) {
  var blocks = ""
  for (kind, length) in runs { blocks.add(block_kinds[kind..kind + 1].repeat(length)) }
  sluice: Sluice? = each(none, :north, :south)
  expect confirmations_for(sluice, blocks) == plain_confirmations(sluice, blocks)
}

// Each block is idle, faded, covered or counted.
test "the tracker agrees with a plain version on every pause of seven blocks of four kinds" {
  for number in 0..4.pow(7) {
    var blocks = "aaaaa"
    for place in 0..7 { blocks.push(".l#a"[number / 4.pow(place) % 4]) }
    blocks.add("aaaaa")
    expect confirmations(blocks) == plain_confirmations(none, blocks)
  }
}
