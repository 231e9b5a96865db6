// Measures text without a browser, so that a strip has the same layout on every screen and sheet.
// The widths are Arial's, rounded up.

// In hundredths of the font's size.
table advance(letter: Char) -> Int {
  ' ' or '.' or ',' or ':' or '!' or 'f' or 'i' or 'j' or 'l' or 't' or 'I' or '·' => 30
  'r' or '-' or '(' or ')' => 38
  'm' or 'M' or '%'        => 90
  'w'                      => 78
  'W' or '@'               => 102
  'A'..='Z' or '&' or '♯'  => 78
  ' '..='~' or '–'         => 59
  'À'..='ӿ'                => 80
  else                     => 125
}

pub fn width(text: Str, font_size: Int) -> Int {
  var hundredths = 0
  for letter in text.chars { hundredths += advance(letter) }
  hundredths * font_size / 100
}

// The size at which bold text fits a width. Bold letters are up to an eighth wider.
pub fn bold_size_to_fit(text: Str, max_size: Int, max_width: Int) -> Int {
  min(max_size, max_width * 1000 / max(1, width(text, 1125)))
}

// Breaks text into lines at its spaces, and inside any word that's longer than a line.
pub fn wrap(text: Str, font_size: Int, max_width: Int) -> List<Text> {
  var lines = List<Text>(), line = ""
  for word in text.words() {
    if not line.is_empty() {
      if width("{line} {word}", font_size) > max_width {
        lines.push(replace(edit line, ""))
      } else {
        line.add(" ")
      }
    }

    for letter in word.chars {
      if width("{line}{letter}", font_size) > max_width { lines.push(replace(edit line, "")) }
      line.push_char(letter)
    }
  }

  if not line.is_empty() { lines.push(line) }
  lines
}
