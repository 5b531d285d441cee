// Encodes a label's characters in ASCII, as in RFC 3492.
part of idna

// The RFC fixes these in its section 5.
const digits = "abcdefghijklmnopqrstuvwxyz0123456789"
const base = 36
const min_threshold = 1
const max_threshold = 26
const skew = 38
const first_damping = 700
const first_bias = 72
const first_non_ascii = 128

// Every later delta is damped by this much (section 6.1).
const later_damping = 2

// One more than the last code in Unicode.
const code_count = 0x110000

// This is only for the proof that a delta fits in a u32. Each code that's passed adds about one to
// the delta for each character of a label, and this is a round number that's safely above that.
const max_delta_per_code = 200

// Section 6.3. The ASCII characters come first. Each of the others follows, lowest code first, as a
// number, its delta, that says how far its code and its place are from those of the one before.
fn punycode(chars: [Char]) -> Text {
  require chars.size <= max_label_bytes

  var text = ""
  for c in chars {
    if Int(c) < first_non_ascii { text.push_char(c) }
  }

  if not text.is_empty() { text.add("-") }
  var lowest = first_non_ascii, delta = 0, bias: u32 = first_bias, damping = first_damping
  while chars.filter(c => Int(c) >= lowest).min() is some(next) {
    invariant first_non_ascii <= lowest <= code_count and damping >= later_damping
    invariant 0 <= delta <= max_delta_per_code * lowest
    decreases code_count - lowest

    var done = chars.count(c => c < next)
    delta += (Int(next) - lowest) * (done + 1)
    for at, c in chars {
      invariant 0 <= done <= chars.size + at and damping >= later_damping
      invariant 0 <= delta <= max_delta_per_code * Int(next) + at

      if c < next { delta += 1 }
      if c != next { continue }
      add_number(edit text, u32(delta), bias)
      done += 1
      bias = next_bias(u32(delta / damping + delta / damping / done))
      damping = later_damping
      delta = 0
    }

    delta += 1
    lowest = Int(next) + 1
  }

  text
}

// A digit that's below its place's threshold is the last.
fn add_number(edit text: Text, number: u32, bias: u32) {
  var left = Int(number), place = 1
  loop {
    invariant left >= 0 and place >= 1 and place + left <= Int(number) + 1
    decreases left

    threshold = (base * place - bias).clamp(min_threshold, max_threshold)
    if left < threshold { break }
    text.push_char(Char(digits[threshold + (left - threshold) % (base - threshold)]))
    left = (left - threshold) / (base - threshold)
    place += 1
  }

  text.push_char(Char(digits[left]))
}

// Section 6.1. The bias sets the thresholds, so that a delta like the last one takes few digits.
fn next_bias(scaled_delta: u32) -> u32 {
  var left = scaled_delta, bias: u32 = 0
  while left > (base - min_threshold) * max_threshold / 2 {
    invariant bias + left <= scaled_delta
    decreases left

    left /= base - min_threshold
    bias += base
  }

  bias + (base - min_threshold + 1) * left / (left + skew)
}
