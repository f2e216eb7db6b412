// Decides which spellings are one worker's name.

must only panic explicitly

import unicode

const dot_above = '\u{307}'

// Names have the same key if they differ only in capitals, spaces, invisible characters, the way
// that an accent is stored, which i or apostrophe is used, or the leading zeros of a number.
pub fn name_key(name: Str) -> Text {
  visible = name.char_list().filter(c => not c.is_space() and not unicode.is_default_ignorable(c))
  var key = "", is_on_i = false

  // In lower case and with its accents apart, İ is an i and a dot above.
  for c in unicode.nfd(unicode.name_key(Text.from_chars(visible))).chars {
    if is_on_i and c == dot_above { continue }
    is_on_i = c is 'i' | 'ı' or (is_on_i and is_stored_before_dot(c))
    key.push_char(match c {
      'ı' => 'i'
      '‘' | '’' | 'ʼ' => '\''
      else => c
    })
  }

  if is_number(key) { without_leading_zeros(key) } else { key }
}

// A name of only invisible characters has an empty key, and mustn't be taken for 0.
fn is_number(key: Str) -> Bool {
  not key.is_empty() and key.bytes.all(byte => byte.is_digit())
}

// "007" is "7", and "000" is "0".
fn without_leading_zeros(number: Str) -> Str {
  digits = number.trim_start_chars("0")
  if digits.is_empty() { "0" } else { digits }
}

// Unicode puts some accents, such as those below a letter, between the letter and its dot.
fn is_stored_before_dot(c: Char) -> Bool {
  if Int(c) < 128 { return false }  // This only saves time.
  typed = "{dot_above}{c}"
  unicode.nfd(typed) != typed
}
