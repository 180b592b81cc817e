// Who may do what. An export that's only for coordinators takes `Staff`. The others get their rows
// from these functions, and don't test the user themselves.
import calls
import server/backend { User }
import ./roles { Role }

pub fn is_coordinator(rank: Int) -> Bool { rank >= Role.coordinator.rank() }

// The crew is everyone who works for the contractor.
pub fn is_crew(rank: Int) -> Bool { rank >= Role.foreman.rank() }

pub fn check_crew(user: User) {
  if not is_crew(user.role) { fail calls.forbidden("That's only for the paving crew.") }
}
