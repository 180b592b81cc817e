// The parts of a request that look the same to its household and to a coordinator.
import ../../share/request { Status }
import ../../src/requests { FullRequest }

pub view StatusWord(status: Status) {
  <span class="eyebrow is-{status.name}">{status.title}</span>
}

pub view Reason(asked: FullRequest) {
  <p>
    "{asked.purpose.title}."
    if not asked.details.is_blank() { <span class="muted">" {asked.details}"</span> }
  </p>
}
