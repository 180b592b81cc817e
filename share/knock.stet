// Telling a household that its times have changed.
import ./clock { Span }

// What has come of a door's being on the list to knock on.
pub table Outcome | title: Str {
  to_knock        | "To knock on"
  told            | "Told in person"
  card_left       | "Card left"
  seen_online     | "Seen online"
}

// A door's published closure, the one that it was told before, and whether it has heard.
pub data News { door_id: Text, was: Span, now: Span, outcome: Outcome }

pub fn News.has_changed_back(self) -> Bool { @was == @now }
