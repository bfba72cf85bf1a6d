#!/bin/sh
# Checks that detection uses integers alone. It builds a library that has nothing but the detector,
# and looks for floating-point instructions in its machine code, so a float is found even if it's
# inferred, or inside one of std's functions.
set -eu

if [ "$(uname -m)" != x86_64 ] || ! command -v objdump >/dev/null; then
  echo "it reads x86-64 code, and needs objdump" >"${SKIP_FILE:-/dev/stderr}"
  exit 0
fi

mkdir -p tmp
work=$(mktemp -d tmp/integers.XXXXXX)
trap 'rm -rf "$work"' EXIT

# Builds the Stet source on standard input as a library, and disassembles it into $work/$1.asm.
disassemble() {
  cat >"$work/$1.stet"
  stet build "$work/$1.stet" --lib c -o "$work/$1" >&2

  # The runtime is left out, since it has tables among its code that could look like instructions.
  objdump --disassemble --no-show-raw-insn -M intel "$work/$1/lib$1.a" |
    sed '/^runtime\.o:/,/file format/d' >"$work/$1.asm"
}

# Conversions, arithmetic and comparisons. Moves and xors are left out, since integers use them too.
float_instructions() {
  arithmetic='add|sub|mul|div|sqrt|min|max|round|rndscale|u?comi|cmp[a-z_]*|fn?m[a-z]+[0-9]+'
  grep -E ":[[:space:]]+v?(cvt[a-z0-9]+|($arithmetic)[sp][sd]) " "$work/$1.asm"
}

disassemble detection <<'STET'
import sluicetone { Detector, Sluice }

export fn listen(samples: [i16], cut: Size, is_pumpside: Bool, sluice: Str) -> Int {
  own = Sluice.from_name(sluice)
  var detector = Detector.new(if is_pumpside { :pumpside } else { :plain }, own)
  reports = detector.feed(samples[..cut]) + detector.feed(samples[cut..])
  reports.sum(report => {
    report.start_time().micros() + Int(report.command.sluice) * Int(report.command.action)
  })
}
STET

if float_instructions detection; then
  echo "detection uses the floating-point instructions above" >&2
  exit 1
fi

# The simulated wire does use floats. If they aren't found, the search above showed nothing.
disassemble simulation <<'STET'
import sluicetone/wire { Wire }

export fn beep(hertz: Int) -> List<i16> {
  var wire = Wire.new(80)
  wire.add_tone(F64(hertz), 1000.0, start: 0, length: 80)
  wire.samples()
}
STET

if ! float_instructions simulation >/dev/null; then
  echo "the search misses the simulated wire's floating-point instructions" >&2
  exit 1
fi
