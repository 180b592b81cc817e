// A household's canceling of its own request, which also ends any promise.
part of requests

export mutation cancel(user: User, edit db: State, seen: Seen<FullRequest>) {
  id = seen.value.id
  saved = access.own_request(db, user, id)
  seen.check_unchanged(in_full(db, user, id))
  db.requests.put(id, Request { ..saved, status: :canceled, notice: :settled })
}
