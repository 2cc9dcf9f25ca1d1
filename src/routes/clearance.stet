// The routes that release a menu.
import json { Json }
import time { Date }
import server/http { Request, Response, SignedIn }
import server/verbs { Verbs }
import /src/access
import /src/galley/history { Event }
import /src/galley/meal { Meal, Sitting }
import /src/galley/menu { Override, Reason }
import /src/state { database }
import ./menus
import ./paging { Listing, PageQuery }

pub fn add_routes(edit router: http.Router<Text>) {
  router.write("POST /menus/:date/:sitting/signatures", add_signature)
  router.write("POST /menus/:date/:sitting/override", override)
  router.read("GET /menus/:date/:sitting/history", list_history)
}

data Seen is Json { revision: Int }

fn add_signature(
  caller: SignedIn<Text>,
  request: Request,
  date: Date,
  sitting: Sitting,
  seen: Seen,
) -> Response {
  database.write(request, caller, (state, tx) => {
    signature = access.signature(state, tx.user_id, tx.now)
    var planned = state.open_menu(Meal { date, sitting })
    planned.sign(seen.revision, signature)
    menus.save_and_show(edit state, planned)
  })
}

data Emergency is Json { revision: Int, reason: Reason }

// Whoever could give one of the two signatures can override alone.
fn override(
  caller: SignedIn<Text>,
  request: Request,
  date: Date,
  sitting: Sitting,
  emergency: Emergency,
) -> Response {
  database.write(request, caller, (state, tx) => {
    signature = access.signature(state, tx.user_id, tx.now)
    var planned = state.open_menu(Meal { date, sitting })
    planned.release_in_emergency(emergency.revision, Override {
      by: signature,
      reason: emergency.reason,
    })

    menus.save_and_show(edit state, planned)
  })
}

data EntryView is Json { at: Moment, by: Text?, revision: Int, event: Event }

fn list_history(
  caller: SignedIn<Text>,
  request: Request,
  date: Date,
  sitting: Sitting,
  query: PageQuery,
) -> Listing<EntryView> {
  database.read(request, state => {
    _ = access.permit(state, caller.id, :see_menus)
    rows = state.history.all().under(Meal { date, sitting }.key())
    paging.listing(rows.page(query.from, query.limit, (_, entry) => {
      EntryView { at: entry.at, by: entry.by, revision: entry.revision, event: entry.event }
    }))
  })
}
