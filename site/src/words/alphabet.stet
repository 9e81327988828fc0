// The circus's own wood type, in the style of a French Clarendon. Each letter is only a skeleton,
// as an SVG path. It's stroked with a round pen and then stretched tall, which is what makes the
// serifs heavy and leaves the stems thin.

pub const height = 14.0
const gap = 1.0

table letter_for(character: Char) -> (F64, Str)? {
  'A'  => (10.0, "M0 13h4M6 13h4M2 13L4.4 1M5.6 1L8 13M3 8.6h4M2.4 1h4.3")
  'B'  => (9.6, "M2 1v12M0 1h5Q8 1 8 4T5 6.8H2M5 6.8Q8.5 6.8 8.5 10T5 13H0")
  'C'  => (9.0, "M7.9 0v5M7.9 4Q7 1 4.4 1Q1.1 1 1.1 5V9Q1.1 13 4.5 13T7.9 9")
  'D'  => (9.6, "M2 1v12M0 1h5Q8.5 1 8.5 5V9Q8.5 13 5 13H0")
  'E'  => (9.0, "M2 1v12M0 1h9M0 13h9M7.9 1v3.4M7.9 13V9.6M2 7h3.8")
  'F'  => (9.0, "M2 1v12M0 1h9M0 13h5M7.9 1v3.4M2 7h3.8")
  'G'  => (9.6, "M7.9 0v5M7.9 4Q7 1 4.4 1Q1.1 1 1.1 5V9Q1.1 13 4.4 13Q7 13 7.9 10M7.9 14V8M4.8 8h4.8")
  'H'  => (10.0, "M2 1v12M8 1v12M0 1h4M6 1h4M0 13h4M6 13h4M2 7h6")
  'I'  => (5.0, "M2.5 1v12M0 1h5M0 13h5")
  'J'  => (8.6, "M3.8 1h4.8M6.4 1v9Q6.4 13 3.7 13T1.1 9")
  'K'  => (10.4, "M2 1v12M0 1h4M6 1h4M0 13h4M6 13h4.4M8.2 1L2 8.6M4.6 5.6L8.4 13")
  'L'  => (8.8, "M2 1v12M0 1h4.6M0 13h8.8M7.7 13V9")
  'M'  => (13.0, "M2 1v12M11 1v12M0 1h4M9 1h4M0 13h4M9 13h4M2.9 1L6.5 11L10.1 1")
  'N'  => (10.6, "M2 1v12M8.6 1v13M0 1h3.5M6.4 1h4.2M0 13h4.2M2.5 1L8.3 13")
  'O'  => (9.0, "M1.1 5Q1.1 1 4.5 1T7.9 5V9Q7.9 13 4.5 13T1.1 9z")
  'P'  => (9.4, "M2 1v12M0 13h5M0 1h5Q8.3 1 8.3 4.4T5 7.8H2")
  'Q'  => (9.6, "M1.1 5Q1.1 1 4.5 1T7.9 5V9Q7.9 13 4.5 13T1.1 9zM4.4 9Q6 13.6 9.6 13.6")
  'R'  => (10.0, "M2 1v12M0 13h4M0 1h5Q8 1 8 4T5 7H2M4.6 7Q7.7 7 7.7 10v3M6.6 13H10")
  'S'  => (8.6, "M7.3 0v4.6M7.3 4Q6.4 1 4 1Q1.2 1 1.2 3.8C1.2 7 7.5 6.8 7.5 10.2Q7.5 13 4.6 13Q2 13 1.2 10M1.2 9.4V14")
  'T'  => (10.0, "M5 1v12M0 1h10M2.4 13h5.2M1.1 1v3.6M8.9 1v3.6")
  'U'  => (10.0, "M0 1h4M6 1h4M2 1v8.6Q2 13 5 13T8 9.6V1")
  'V'  => (10.0, "M0 1h4M6 1h4M2 1L5 13L8 1")
  'W'  => (14.0, "M0 1h4M10 1h4M5.2 1h3.6M1.9 1L4.3 13L7 2L9.7 13L12.1 1")
  'X'  => (10.0, "M0 1h4M6 1h4M0 13h4M6 13h4M2 1L8 13M8 1L2 13")
  'Y'  => (10.0, "M0 1h4M6 1h4M2.4 13h5.2M2 1L5 8L8 1M5 8v5")
  'Z'  => (9.0, "M0 1h8.7M0.3 13H9M7.6 1L1.4 13M1.1 1v3.6M7.9 13V9.4")
  '!'  => (4.0, "M1.5 0L2 10M2.5 0L2 10M0.6 13h2.8")
  else => none
}

pub data Letter { left: F64, skeleton: Text }
pub data Word { width: F64, letters: List<Letter> }

// Sets a word in type, or gives none if the case hasn't got one of its characters.
pub fn set(word: Str) -> Word? {
  var left = 0.0, letters = List<Letter>()
  for character in word.upper_ascii().chars {
    (width, skeleton) = try letter_for(character)
    letters.push(Letter { left, skeleton })
    left += width + gap
  }

  Word { width: left - gap, letters }
}

expect set("Nap")?.letters.map(letter => letter.left) == [0.0, 11.6, 22.6]
expect set("Nap")?.width == 32.0
expect set("né") is none
