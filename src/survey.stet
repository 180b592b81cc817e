// Reads the list of doors that a coordinator types, or pastes from a spreadsheet.
import calls
import ../share/street { DoorDetails, DoorNumber, Metres, Side, Spot }

pub fn read_doors(survey: Str) -> List<DoorDetails> {
  var doors = List<DoorDetails>()
  for index, line in survey.lines() {
    if line.is_blank() { continue }
    door = read_door(line)
      else fail calls.invalid("Line {index + 1} should be like “14, 120” or “The Forge, 85, odd”.")

    doors.push(door)
  }

  if doors.is_empty() { fail calls.invalid("List at least one door.") }
  doors
}

fn read_door(line: Str) -> DoorDetails? {
  columns = line.replace("\t", ",").split(',').list().map(column => Text(column.trim()))
  side = match columns {
    [number, _] | [number, _, ""] => try side_of(number)
    [_, _, name] => try Side.from_name(name.lower_ascii())
    else => return none
  }

  metres = try Metres.of(try columns[1].to_int())
  DoorDetails { number: try DoorNumber.of(columns[0]), spot: Spot { side, metres } }
}

// Goes by the digits at the start, so 14a is on the even side.
fn side_of(number: Str) -> Side? {
  digit_count = number.bytes.find_where(byte => not byte.is_digit()) else number.size
  house = try number.first_bytes(digit_count).to_int()
  if house % 2 == 1 { :odd } else { :even }
}

expect read_door("14a, 120")?.spot == Spot { side: :even, metres: 120 }
expect read_door("21\t5\t")?.spot == Spot { side: :odd, metres: 5 }
expect read_door("2, 85, Odd")?.spot == Spot { side: :odd, metres: 85 }
expect read_door(" The Forge , 85, odd")?.number == "The Forge"
expect read_door(each("The Forge, 85", "14", "14, -1", "14, 1.5", ", 5, odd", "1, 5, up")) is none
expect read_doors("1, 5\r\n\r\n2, 9\r\n").size == 2
expect read_doors("1, 5\n\nnonsense") fails e and e.message.starts_with("Line 3 ")
