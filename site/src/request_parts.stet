// The parts of a request that look the same to its household and to a coordinator.
import calls
import ../../share/clock { short_day }
import ../../share/request { Status }
import ../../src/requests { FullRequest }
import ../../src/withdrawals { Withdrawal }

pub view StatusWord(status: Status) {
  <span class="eyebrow is-{status.name}">{status.title}</span>
}

pub const earlier_occupants = "Earlier occupants"

pub view Reason(asked: FullRequest) {
  <p>
    if asked.has_moved_out { <span class="badge">{earlier_occupants}</span>" " }
    "{asked.purpose.title}."
    if not asked.details.is_blank() { <span class="muted">" {asked.details}"</span> }
  </p>
}

// Every answer that it has had, newest first. A household passes any withdrawal that's `unseen`.
pub view Replies(asked: FullRequest, unseen: Withdrawal? = none) {
  for age, reply in asked.replies.reversed() key age {
    <blockquote
      class="reply is-{reply.answer.status.name}"
      class.earlier={age > 0 or reply.answer.status != asked.status}
    >
      if reply.answer is :promise { <p>"We'll keep your driveway open for this."</p> }
      if not reply.text.is_blank() { <p>{reply.text}</p> }
      <small>"{reply.answer.status.title} on {short_day(reply.day)}"</small>
      if unseen is some(withdrawal) and withdrawal.reply_index == asked.replies.size - 1 - age {
        <SeenButton withdrawal={withdrawal}/>
      }
    </blockquote>
  }
}

view SeenButton(withdrawal: Withdrawal) {
  live decision = calls.deciding_on(withdrawal)

  <button class="small" on.click={await Server.withdrawals.acknowledge(@decision.seen)}>
    "I've seen this"
  </button>
}
