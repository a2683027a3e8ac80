// Reads and changes the store's books, which are first brought up to the day on its clocks.
import error
import settings
import zone
import server/http { Request, Response, SignedIn }
import server/saved_state
import ./days { Day }
import ./state { database, State }

fn day_at(moment: Moment) -> Day {
  settings.Given<zone.Zone>.get().to_local(moment).date.day_number()
}

// A clock that steps back over midnight doesn't reopen yesterday. One that goes back further is
// being put right, and the books follow it.
fn is_up_to_date(state: State, today: Day) -> Bool { today <= state.today <= today + 1 }

fn catch_up(edit state: State, today: Day) {
  if not is_up_to_date(state, today) { state.today = today }
}

pub fn read<T: Copy + Owned>(request: Request, look: pure fn(State) -> T fails error.Error) -> T {
  today = day_at(Clock.now())
  database.read(request, state => {
    if is_up_to_date(state, today) { return look(state) }
    var current = copy state

    // allow(lost-edit): a read saves nothing, and the next write catches up for itself
    catch_up(edit current, today)
    look(current)
  })
}

pub fn write(
  request: Request,
  caller: SignedIn<Text>,
  change: saved_state.Edit<State, Response>,
) -> Response {
  database.write(request, caller, (state, tx) => {
    catch_up(edit state, day_at(tx.now))
    change(edit state, edit tx)
  })
}
