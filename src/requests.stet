// A household's requests for access. Each job has a part of its own. They're parts and not modules
// so that their calls keep their addresses, such as /_calls/requests/ask.
part requests/asking
part requests/asking_daily
part requests/canceling
part requests/limits
part requests/reading
part requests/saving

import calls { Seen }
import time { Date }
import server/backend { Staff, Tx, User }
import server/private_rows { Private }
import server/store
import ../share/clock { LocalTime, Span, minute_of }
import ../share/request { Ask, Daily, Purpose, Reply, Status, max_days }
import ../share/street { DoorDetails }
import ./access
import ./roles { Role }
import ./state { Reasons, Request, RequestIndexes, State }
