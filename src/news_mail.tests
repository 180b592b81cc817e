import server/scenarios { wait }
import ../share/fixtures { wednesday_plan }
import ./main { play }
import ./scenes/households { ask_for }
import ./scenes/inboxes { mails_to }
import ./scenes/mill_lane { mill_lane, odd_side_on }

const ann_and_bo: [Str] = ["ann", "bo"]

test "a household is mailed about its own times and answers, and nothing else" with scenarios {
  play(() => {
    lane = mill_lane()
    (ann, _) = (lane.resident("ann", "1"), lane.resident("bo", "2"))
    id = ask_for(ann, 5, "09:00", "10:00").id
    expect mails_to(ann_and_bo, () => lane.save_draft(wednesday_plan())) == [0, 0]
    expect mails_to(ann_and_bo, () => lane.publish(wednesday_plan())) == [1, 1]
    expect mails_to(ann_and_bo, () => lane.publish(odd_side_on(4))) == [1, 0]
    expect mails_to(ann_and_bo, () => lane.answer(id, :promise)) == [1, 0]
    expect mails_to(ann_and_bo, () => { expect lane.publish(odd_side_on(5)) fails _ }) == [0, 0]
    expect mails_to(ann_and_bo, () => lane.answer(id, :withdraw, "Rain")) == [1, 0]
  })
}

test "answering an earlier occupant's request mails nobody" with scenarios {
  play(() => {
    lane = mill_lane()
    id = ask_for(lane.resident("ann", "1"), 1, "09:30", "10:00").id
    lane.answer(id, :promise)
    wait(1h)
    lane.hand_over("1")
    his = ask_for(lane.resident("bo", "1"), 5, "09:00", "10:00").id
    expect mails_to(ann_and_bo, () => lane.answer(id, :withdraw, "Rain")) == [0, 0]
    expect mails_to(ann_and_bo, () => lane.answer(id, :close, "They've gone")) == [0, 0]
    expect mails_to(ann_and_bo, () => lane.answer(his, :promise)) == [0, 1]
  })
}
