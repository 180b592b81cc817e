// What a street is like. A form shows the message that follows each `where`.

pub type StreetName = Text
  where not it.is_blank() and it.char_count() <= 60, "Enter a name of up to 60 characters."

// In metres. A longer road takes more than a day a side, so it's entered as several stretches.
pub type Length = Int where 20 <= it <= 2_000, "Enter a length from 20 to 2,000 metres."

// A distance from the street's low-numbered end.
pub type Metres = Int where 0 <= it <= 2_000

pub table Side | title: Str {
  odd          | "Odd side"
  even         | "Even side"
}

// Where a driveway meets the street.
pub data Spot { side: Side, metres: Metres }

pub const max_doors = 400

// A house's number, or its name.
pub type DoorNumber = Text
  where not it.is_blank() and it.char_count() <= 30,
    "Enter a number or a name of up to 30 characters."

pub data DoorDetails { number: DoorNumber, spot: Spot }

pub fn address(number: Str, street_name: Str) -> Text {
  is_numbered = number.bytes.first() is some(first) and first.is_digit()
  if is_numbered { "{number} {street_name}" } else { "{number}, {street_name}" }
}
