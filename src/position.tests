fn reprinted(word: Str) -> Text? { parse(word)?.text() }

test reprinted {
  "7"          => "7"
  "1/3"        => "1/3"
  "1/2/3"      => "1/2/3"
  "2/4/6"      => "2/4/6"
  "9a"         => "9A"
  "9B/11A"     => "9B/11A"
  "05a/006b"   => "5A/6B"
  "1b/3B/5a"   => "1B/3B/5A"
  "1000/01002" => "1000/1002"
}

test "a pole is a space's number, with or without a half" {
  expect parse("9b/11A")
    == Position { poles: [Pole { space: 9, half: :b }, Pole { space: 11, half: :a }] }
  expect parse("7") == Position { poles: [Pole { space: 7 }] }
  expect parse(each("", "0", "0A", "A", "9C", "9AB", "A9", "9 A", "+9", "-1", "1.5", "9Á", "٩"))
    is none
}

test "poles that aren't one breaker's are refused" {
  expect parse(each("3/1", "1/4", "1/2/4", "1/3/4", "1/1", "9A/9B", "1/3A", "1A/3A/5")) is none
  expect parse(each("1/2/3/4", "1/3/5/7", "/", "1/", "/1", "1//3", "1/ 3", "1-3")) is none
}

test "a space's number can be as high as an Int" {
  top = Int.max_value()
  word = each("{top}", "{top - 2}/{top}", "{top - 2}A/{top - 1}A/{top}B")
  expect reprinted(word) == word
  expect parse(each("{top}/1", "1/{top}/1", "{top}/{top}0")) is none
}

// Lists the positions from each first space, where `parse` judges a list that it's given.
test "of all the words of up to three low poles, just the breakers are positions" {
  var breakers = Set<Text>()
  for first in 1..=6 {
    for rise in [1, 2] {
      for letters in [[""], ["A", "B"]] {
        var words: List<Text> = [""]
        for pole in 0..3 {
          joint = if pole == 0 { "" } else { "/" }
          words = words.flat_map(
            word => letters.map(letter => "{word}{joint}{first + pole * rise}{letter}")
          )
          breakers.extend(words)
        }
      }
    }
  }

  poles = List.filled_by(7, space => space).flat_map(space => ["{space}", "{space}A", "{space}B"])
  pairs = poles.flat_map(a => poles.map(b => "{a}/{b}"))
  for word in poles + pairs + pairs.flat_map(pair => poles.map(c => "{pair}/{c}")) {
    expect reprinted(word) == if breakers.has(word) { word } else { none }
  }
}

test "a position reads back as it's printed" (position: Position) {
  expect parse(position.text()) == position
}
