// What the server saves. Rows are held in memory, and each change is synced to a log on disk before
// the reply is sent.
part conditions
part edits
part guarantees
part lookups
part rules

import bytes { Bytes }
import calls { Seen }
import tzdata
import server/members
import server/private_rows { Private }
import server/saved_state
import server/store
import ../share/clock { LocalTime, Span }
import ../share/knock { News, Outcome }
import ../share/paving { Paving, Stops }
import ../share/plan { Plan }
import ../share/publishing { Edition }
import ../share/request { Purpose, Remark, Reply, Status }
import ../share/street { DoorDetails, DoorNumber, Length, Spot, StreetName }
import ./door_codes
import ./roles { Role }

// A form shows the message that follows each `where`.
pub type UserName = Text
  where not it.is_blank() and it.char_count() <= 100, "Enter a name of up to 100 characters."

// `zone` names the street's time zone, as in Europe/London.
pub data Street { name: StreetName, length: Length, zone: Text, is_finished: Bool = false }

pub fn Street.local_time(self, now: Moment) -> LocalTime {
  local = (tzdata.load(@zone) else panic("a zone is checked before it's saved")).to_local(now)
  LocalTime { day: local.date, minute: clock.minute_of(local.time) }
}

pub data Door { street_id: Text, number: DoorNumber, spot: Spot }

pub fn Door.details(self) -> DoorDetails { DoorDetails { number: @number, spot: @spot } }

pub data DoorIndexes { street: store.Index<Text> }

pub DoorIndexes is store.Indexes<Text, Door> {
  fn add_keys(edit self, _id: Text, door: Door) { @street.add(door.street_id) }
}

// `was` is the closure that the household had last been told when its times last changed.
pub data Knock { was: Span, outcome: Outcome }

// The owner of the private rows that no household may read.
pub const office = "office"

pub data CodeIndexes { lookup: store.Index<Text> }

pub CodeIndexes is store.Indexes<Text, Private<Text>> {
  fn add_keys(edit self, _door_id: Text, code: Private<Text>) {
    key = door_codes.lookup_key(code.read_for_index(@lookup))
    @lookup.add_unique(key)
  }
}

pub data HomeIndexes { door: store.Index<Text> }

pub HomeIndexes is store.Indexes<Text, Text> {
  fn add_keys(edit self, _user_id: Text, door_id: Text) { @door.add(door_id) }
}

// Whether a household has heard that its promise was withdrawn. It's `ticked_off` once a
// coordinator says that she's told them, which she can undo. It's `settled` if nothing was
// withdrawn, or they've seen it, canceled or been promised the time again.
pub type Notice = settled | to_tell | ticked_off
pub Notice is Bytes { ticked_off as "told" }

// The part of a request that has nobody's words in it. The foreman sees its time and its status.
pub data Request {
  street_id: Text,
  door_id: Text,
  window: Span,
  status: Status,
  has_moved_out: Bool = false,  // Its household has gone, and the door has new occupants.
  notice: Notice = :settled,
}

pub Request is store.Row {
  version = 2

  fn upgrade(take old: RequestV1) -> Request {
    RequestV1 { street_id, door_id, window, status } = take old
    notice: Notice = if status is :withdrawn { :to_tell } else { :settled }
    Request { street_id, door_id, window, status, notice }
  }
}

data RequestV1 { street_id: Text, door_id: Text, window: Span, status: Status }
pub RequestV1 is store.Row

pub fn Request.is_upcoming(self, now: LocalTime) -> Bool {
  @status is not :canceled and not @window.is_over(now)
}

pub data RequestIndexes {
  street: store.Index<Text>,
  door: store.Index<Text>,
  household: store.Index<Text>,  // By door, without its earlier occupants'.
  unsettled: store.Index<Text>,  // By street.
}

pub RequestIndexes is store.Indexes<Text, Request> {
  fn add_keys(edit self, _id: Text, asked: Request) {
    @street.add(asked.street_id)
    @door.add(asked.door_id)
    if not asked.has_moved_out { @household.add(asked.door_id) }
    if asked.notice is not :settled { @unsettled.add(asked.street_id) }
  }
}

// The rest is private. Its owner is the door, and then the office once the household has moved out.
pub data Reasons { purpose: Purpose, details: Remark, replies: List<Reply> = [] }

// A `readonly` table is changed only by the methods in edits.stet.
pub type State {
  // These are by user id. A resident's home is the id of their door.
  pub names: store.Table<Text, UserName> = store.Table(),
  pub readonly homes: store.Table<Text, Text, store.InMemory, HomeIndexes> = store.Table(),

  // These are by street id.
  pub streets: store.Table<Text, Street> = store.Table(),
  pub drafts: store.Table<Text, Plan> = store.Table(),
  pub published: store.Table<Text, Edition> = store.Table(),
  pub stops: store.Table<Text, Stops> = store.Table(),  // Since its plan was published.

  // These are by door id.
  pub doors: store.Table<Text, Door, store.InMemory, DoorIndexes> = store.Table(),
  pub codes: store.Table<Text, Private<Text>, store.InMemory, CodeIndexes> = store.Table(),
  pub readonly knocks: store.Table<Text, Knock> = store.Table(),

  // These are by request id.
  pub requests: store.Table<Text, Request, store.InMemory, RequestIndexes> = store.Table(),
  pub reasons: store.Table<Text, Private<Reasons>> = store.Table(),
}

pub State is store.Tables

pub const database = saved_state.Database<State>.new()

// Users sign in with an email address that they've shown is theirs. Their session is in a cookie.
pub const store_options: saved_state.Options = saved_state.Options {
  members: members.Options {
    token_transport: :cookie,
    names: :confirmed_emails,
    // So that an admin who leaves can be removed by another. Any admin can then demote or disable
    // the rest, so say that in your README.
    top_role: Role.admin.rank(),
  },
}
