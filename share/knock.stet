// Telling a household that its times have changed.
import ./clock { Span }

pub table Outcome | title: Str {
  to_knock        | "To knock on"
  told            | "Told in person"
  card_left       | "Card left"
  seen_online     | "Seen online"
}

// The latest change to a door's published closure, and whether the household has heard.
pub data News { door_id: Text, was: Span, now: Span, outcome: Outcome }
