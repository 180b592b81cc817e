// The planning screen's list of requests, with the dialogs that answer one and take one down.
import time { Date }
import ../../share/schedule { Schedule }
import ../../src/plans { Board }
import ../../src/requests { FullRequest }
import ./answer_dialog { AnswerDialog }
import ./ask_dialog { TakeDownDialog }
import ./request_table { RequestTable }

// `opened` is the id of the request that she's answering, which she can also choose on the chart.
pub view RequestsSection(
  all: [FullRequest],
  trial: Schedule,
  board: Board,
  suggested_day: Date,
  edit opened: Text?,
) {
  var is_taking_down = false

  <section>
    <header>
      <h2>"Requests"</h2>
      <button on.click={@is_taking_down = true}>"Take down a request"</button>
    </header>
    <RequestTable all={all} trial={trial} on.open={@opened = value}/>
  </section>
  if all.first_where(it => it.id == @opened) is some(asked) {
    <AnswerDialog
      key={asked.id}
      asked={asked}
      all={all}
      trial={trial}
      board={board}
      on.close={@opened = none}
    />
  }
  if @is_taking_down {
    <TakeDownDialog
      street_id={board.street_id}
      day={suggested_day}
      on.close={@is_taking_down = false}
    />
  }
}
