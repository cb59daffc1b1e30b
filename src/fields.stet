// Reads the values on one line of a sheet, and checks their ranges.
import ./units { Angle, Celsius, Coordinate, Degrees, Expansion, Length, Limit, Millimeters }
import ./units { PartsPerMillion, Rounded, Temperature }

pub data Mistake { message: Text }

// A value as it was written, with the name that a message should call it by.
pub data Field { name: Str, text: Str }

// Checks that each of these words is NAME=VALUE with a known name, and that none is repeated.
pub fn check_names(words: [Str], known: [Str]) {
  var seen = Set<Text>()
  for word in words {
    (name, some(_)) = word.cut('=')
      else fail Mistake { message: "expected NAME=VALUE, but found \"{word}\"" }

    if not known.has(name) {
      fail Mistake { message: "\"{name}\" isn't one of {known.join(", ")}" }
    }

    if seen.has(name) { fail Mistake { message: "{name} is given twice" } }
    seen.add(name)
  }
}

pub fn named(words: [Str], name: Str) -> Field {
  for word in words {
    if word.cut('=') is (key, some(text)) and key == name { return Field { name, text } }
  }

  fail Mistake { message: "{name}= is missing" }
}

fn Field.number<D: Decimal>(self) -> D {
  D.read(@text) else fail @must_be("a number with at most {D.places} decimal places")
}

pub fn Field.must_be(self, expected: Str) -> Mistake {
  Mistake { message: "{@name} must be {expected}, but it's \"{@text}\"" }
}

pub fn Field.length(self) -> Length {
  Length.of(@number<Millimeters>()) else fail @must_be("above 0 and at most 1000000 mm")
}

pub fn Field.coordinate(self) -> Coordinate {
  Coordinate.of(@number<Millimeters>()) else fail @must_be("from -1000000 to 1000000 mm")
}

pub fn Field.limit(self) -> Limit {
  Limit.of(@number<Rounded>()) else fail @must_be("from 0 to 1000000 mm")
}

pub fn Field.temperature(self) -> Temperature {
  Temperature.of(@number<Celsius>()) else fail @must_be("from -273 to 1000 °C")
}

pub fn Field.expansion(self) -> Expansion {
  Expansion.of(@number<PartsPerMillion>()) else fail @must_be("from -100 to 500 µm/m/K")
}

pub fn Field.angle(self) -> Angle {
  degrees = @number<Degrees>()
  if not (0 <= degrees <= 360) { fail @must_be("from 0 to 360 degrees") }
  degrees % Degrees(180)
}
