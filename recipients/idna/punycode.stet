// Encodes a label's characters in ASCII, as in RFC 3492.
part of idna

const digits = "abcdefghijklmnopqrstuvwxyz0123456789"

// RFC 3492, section 6.3.
fn punycode(chars: [Char]) -> Text {
  require chars.size <= max_label_bytes

  var text = ""
  for c in chars {
    if Int(c) < 128 { text.push_char(c) }
  }

  if not text.is_empty() { text.add("-") }
  var lowest = 128, delta = 0, bias: u32 = 72, damping = 700
  while chars.filter(c => Int(c) >= lowest).min() is some(next) {
    invariant 128 <= lowest <= 0x110000 and 0 <= delta <= 200 * lowest and damping >= 2
    decreases 0x110000 - lowest

    var done = chars.count(c => c < next)
    delta += (Int(next) - lowest) * (done + 1)
    for at, c in chars {
      invariant 0 <= delta <= 200 * Int(next) + at and 0 <= done <= chars.size + at and damping >= 2

      if c < next { delta += 1 }
      if c != next { continue }
      add_number(edit text, u32(delta), bias)
      done += 1
      bias = next_bias(u32(delta / damping + delta / damping / done))
      damping = 2
      delta = 0
    }

    delta += 1
    lowest = Int(next) + 1
  }

  text
}

// A digit that's below its place's threshold is the last.
fn add_number(edit text: Text, number: u32, bias: u32) {
  var left = Int(number), place = 1
  loop {
    invariant left >= 0 and place >= 1 and place + left <= Int(number) + 1
    decreases left

    threshold = (36 * place - bias).clamp(1, 26)
    if left < threshold { break }
    text.push_char(Char(digits[threshold + (left - threshold) % (36 - threshold)]))
    left = (left - threshold) / (36 - threshold)
    place += 1
  }

  text.push_char(Char(digits[left]))
}

fn next_bias(scaled_delta: u32) -> u32 {
  var left = scaled_delta, bias: u32 = 0
  while left > 455 {
    invariant bias + left <= scaled_delta
    decreases left

    left /= 35
    bias += 36
  }

  bias + 36 * left / (left + 38)
}
