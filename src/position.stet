// Where a breaker sits in its panel.
import bytes { Bytes }

// A space's number.
pub type Space = Int where it >= 1

pub table Half | letter: Str {
  a            | "A"
  b            | "B"
}

// A pole with no half takes the whole of its space.
pub data Pole { space: Space, half: Half? = none }

type Poles = List<Pole> where is_one_breaker(it)

pub data Position { poles: Poles }

// The first version saved a position as one space's number.
pub Position is Bytes {
  version = 2
  fn upgrade(take old: Space) -> Position { whole_space(old) }
}

pub fn whole_space(space: Space) -> Position { Position { poles: [Pole { space }] } }

pub fn Position.takes(self, space: Space, half: Half) -> Bool {
  @poles.any(pole => pole.space == space and (pole.half is none or pole.half == half))
}

pub fn Position.fits(self, size: Int) -> Bool { @poles.all(pole => pole.space <= size) }

// Poles go by space, A before B.
pub fn Pole.order(self) -> (Int, Bool) { (@space, @half == :b) }

// There are one, two or three poles, whose spaces rise by 1 each time or by 2 each time. Either
// every pole has a half or none has.
fn is_one_breaker(poles: [Pole]) -> Bool {
  has_even_rise = match poles {
    [_] => true
    [first, second] => second.space - first.space is 1 | 2
    [first, second, third] => second.space - first.space is 1 | 2
      and third.space - second.space == second.space - first.space
    else => false
  }

  has_even_rise
    and (poles.all(pole => pole.half is none) or poles.all(pole => pole.half is not none))
}

// Reads a word such as 7, 1/3 or 9B/11a.
pub fn parse(word: Str) -> Position? {
  var poles = List<Pole>()
  for part in word.split('/') { poles.push(try parse_pole(part)) }
  Position { poles: try Poles.of(poles) }
}

fn parse_pole(word: Str) -> Pole? {
  half: Half? = match try word.bytes.last() {
    'A' | 'a' => :a
    'B' | 'b' => :b
    else => none
  }

  digits = if half is none { word.bytes } else { word.bytes[..word.size - 1] }
  Pole { space: try Space.of(try digits.parse_digits(10)), half }
}

pub fn Pole.text(self) -> Text { "{@space}{@half?.letter else ""}" }

pub fn Position.text(self) -> Text { @poles.map(pole => pole.text()).join("/") }
