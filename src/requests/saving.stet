// Saving new requests with their reasons.
part of requests

type RequestTable = store.Table<Text, Request, store.InMemory, RequestIndexes>
type ReasonsTable = store.Table<Text, Private<Reasons>>

// Returns the new requests' ids. It's given just the two tables, since privacy.stet's proofs can't
// follow the others through a loop.
fn save_each(
  edit requests: RequestTable,
  edit reasons: ReasonsTable,
  edit tx: Tx,
  street_id: Str,
  door_id: Str,
  windows: [Span],
  wanted: Ask,
) -> List<Text> {
  claim result.size == windows.size
  claim every i, id in result {
    (old requests).row(id) is none
      and (old reasons).row(id) is none
      and requests.row(id) == Request { street_id, door_id, window: windows[i], status: :waiting }
      and has_reasons(reasons.row(id), door_id, wanted)
  }

  claim every id: Text {
    result.has(id)
      or (identical(requests.row(id), (old requests).row(id))
        and identical(reasons.row(id), (old reasons).row(id)))
  }

  // So the room that was checked beforehand is enough.
  claim household_count(requests, door_id) <= household_count(old requests, door_id) + windows.size

  var ids = List<Text>()
  for done, window in windows {
    invariant ids.size == done
    invariant household_count(requests, door_id) <= household_count(old requests, door_id) + done
    invariant every id: Text {
      ids.has(id)
        or (identical(requests.row(id), (old requests).row(id))
          and identical(reasons.row(id), (old reasons).row(id)))
    }

    invariant every i, id in ids {
      (old requests).row(id) is none
        and (old reasons).row(id) is none
        and requests.row(id) == Request { street_id, door_id, window: windows[i], status: :waiting }
        and has_reasons(reasons.row(id), door_id, wanted)
    }

    asked = Request { street_id, door_id, window, status: :waiting }
    ids.push(save(edit requests, edit reasons, edit tx, asked, wanted))
  }

  ids
}

spec fn household_count(requests: RequestTable, door_id: Str) -> Int {
  requests.rows_with(it => it.household, door_id).size()
}

spec fn has_reasons(row: Private<Reasons>?, door_id: Str, wanted: Ask) -> Bool {
  row?.owner == door_id
    and state.inside(row) == Reasons { purpose: wanted.purpose, details: wanted.details }
}

fn save(
  edit requests: RequestTable,
  edit reasons: ReasonsTable,
  edit tx: Tx,
  asked: Request,
  wanted: Ask,
) -> Text {
  claim household_count(requests, asked.door_id) <= household_count(old requests, asked.door_id) + 1

  id = tx.new_id()
  requests.insert(id, asked)
  reasons.insert(id, Private(asked.door_id, Reasons {
    purpose: wanted.purpose,
    details: wanted.details,
  }))

  id
}
