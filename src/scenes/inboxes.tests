// Counting the mail that a scene sends.
import server/scenarios { checkpoint, wait }

// Returns how many mails each of these accounts gets during a step, and in the minute after it.
pub fn mails_to(names: [Str], step: fn()) -> List<Int> {
  since = checkpoint()
  step()
  wait(1m)
  names.map(name => Int(since.outgoing_calls("MAIL {name}@example.com").size))
}
