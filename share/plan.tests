import ./fixtures { march }
import ./schedule { Schedule }

test "a first draft can be carried out, however long the street" (length: Length) {
  plan = first_draft(march(3), length)
  expect Schedule { length, plan }.flaw() is none
    and plan.odd.day == march(8)
    and plan.even.day == march(9)
}
