// Encodes the values of rows and keys as cells, which sort as their values do when they're compared
// as bytes. No cell is the start of another, so a key is just several cells in a row, and an index
// entry can be cut from a row without decoding it.
import json

pub type Kind = int | text

// A column holds 64-bit numbers. Cells are wider so that a summary's totals can't overflow.
pub type Value = int(i128) | text(Text)

// A number is a tag and then its significant bytes. The tag rises from `zero_tag` with the size of
// a positive number, and falls from just below it with the size of a negative one.
const zero_tag = 0x20
const max_number_size = 16

// A text is its tag, its bytes and a 0. Each 0 or 1 in it is written as a 1 and that byte plus one.
const text_tag = 0x40

pub fn add_int(edit out: List<u8>, number: i128) {
  var size = 0, rest = if number < 0 { -1 - number } else { number }
  while rest > 0 {
    size += 1
    rest >>= 8
  }

  out.push(u8(if number < 0 { zero_tag - 1 - size } else { zero_tag + size }))
  for at in reverse 0..size { out.push(u8.wrap(number >> (8 * at))) }
}

pub fn add_text(edit out: List<u8>, text: Str) {
  out.push(text_tag)
  for byte in text.bytes {
    if byte <= 1 { out.extend([1, byte + 1]) } else { out.push(byte) }
  }

  out.push(0)
}

pub fn encode(value: Value) -> List<u8> {
  var cell = List<u8>()
  match value {
    :int(number) => add_int(edit cell, number)
    :text(text) => add_text(edit cell, text)
  }

  cell
}

// Returns none if the text isn't a value of this kind.
pub fn parse(kind: Kind, text: Str) -> Value? {
  match kind {
    :int => :int(try text.to_int())
    :text => :text(copy text)
  }
}

// Returns the size of the cell that `bytes` starts with, or none if it doesn't start with one.
fn first_size(bytes: [u8]) -> Int? {
  tag = Int(try bytes.first())
  if tag == text_tag { return (try bytes.find(0)) + 1 }
  size = if tag < zero_tag { zero_tag - 1 - tag } else { tag - zero_tag }
  if size <= max_number_size and size < bytes.size { size + 1 } else { none }
}

// Whether `bytes` is exactly one cell of each kind, in order. The functions below rely on this.
pub fn has_kinds(bytes: [u8], kinds: [Kind]) -> Bool {
  var rest = bytes
  for kind in kinds {
    size = first_size(rest) else return false
    if (rest[0] == text_tag) != (kind is :text) { return false }
    rest = rest[size..]
  }

  rest.is_empty()
}

// Whether `bytes` is nothing but cells.
pub fn is_whole(bytes: [u8]) -> Bool {
  var rest = bytes
  while first_size(rest) is some(size) { rest = rest[size..] }
  rest.is_empty()
}

// Returns the first cell, and the rest.
pub fn cut(bytes: [u8]) -> ([u8], [u8]) {
  size = first_size(bytes) else panic("cells are checked when their page is read")
  (bytes[..size], bytes[size..])
}

// Returns the cells of a key followed by those of its value.
pub fn split(key: [u8], value: [u8]) -> List<[u8]> {
  var found = List<[u8]>()
  for bytes in [key, value] {
    var rest = bytes
    while not rest.is_empty() {
      (cell, after) = cut(rest)
      found.push(cell)
      rest = after
    }
  }

  found
}

pub fn decode_int(cell: [u8]) -> i128 {
  var number: i128 = if cell[0] < zero_tag { -1 } else { 0 }
  for byte in cell[1..] { number = number * 256 + byte }
  number
}

pub fn decode(cell: [u8]) -> Value {
  if cell[0] != text_tag { return :int(decode_int(cell)) }
  var bytes = List<u8>(), is_escaped = false
  for byte in cell[1..cell.size - 1] {
    if is_escaped { bytes.push(byte - 1) } else if byte != 1 { bytes.push(byte) }
    is_escaped = byte == 1 and not is_escaped
  }

  :text(bytes.utf8_lossy())
}

// The value as it goes in a CSV file.
pub fn plain_text(cell: [u8]) -> Text {
  match take decode(cell) {
    :int(number) => "{number}"
    :text(text) => text
  }
}

// The value as it goes in a report, where a text mustn't be able to start a new line.
pub fn quoted_text(cell: [u8]) -> Text {
  match decode(cell) {
    :int(number) => "{number}"
    :text(text) => json.quote(text)
  }
}

pub fn key_text(key: [u8]) -> Text {
  words = split(key, []).map(quoted_text)
  if words.size == 1 { words[0] } else { "({words.join(", ")})" }
}
