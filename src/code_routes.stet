// The routes that show codes and redeem them.
import error
import json { Json }
import server/http { Created, Reply, Request, Response, SignedIn }
import server/verbs { Verbs }
import ./access
import ./code { folded }
import ./paging { Page, Wanted }
import ./redeeming
import ./state { State, database }

pub fn add_routes(edit router: http.Router<Text>) {
  router.read("GET /batches/:id/codes", list)
  router.read("GET /codes/:typed", show)
  router.write("POST /redemptions", redeem)
}

data RedemptionView is Json { order: Text, by: Text, at: Moment }
data CodeView is Json { code: Text, batch: Text, status: Text, redemption: RedemptionView? }

fn view(state: State, key: Str) -> CodeView? {
  row = try state.codes.get(key)
  CodeView {
    code: row.printed,
    batch: row.batch_id,
    status: (try redeeming.standing(state, key)).name,
    redemption: state.redemptions.get(key).map(used => {
      RedemptionView { order: used.order, by: used.by, at: used.at }
    }),
  }
}

fn list(caller: SignedIn<Text>, request: Request, id: Str, wanted: Wanted) -> Page<CodeView> {
  database.read(request, state => {
    access.permit(state, caller.id, :review)
    if not state.batches.has(id) { fail error.not_found() }
    rows = state.codes.all_by(it => it.place).under(id)
    page = rows.page(wanted.from, wanted.limit, (key, _) => copy key)
    Page { items: page.items.filter_map(key => view(state, key)), next: page.next }
  })
}

fn show(caller: SignedIn<Text>, request: Request, typed: Str) -> CodeView {
  database.read(request, state => {
    access.permit(state, caller.id, :redeem)
    look_up(state, typed)
  })
}

fn look_up(state: State, typed: Str) -> CodeView {
  // The only code that it shows is the one that was typed.
  claim if succeeds and state.keeps_codes_apart() {
    folded(result.code.bytes) == folded(typed.bytes)
  }

  error.found(view(state, error.found(code.key_of(typed))))
}

type Order = Text where 1 <= it.char_count() <= 200, "must be 1 to 200 characters"
data NewRedemption is Json { code: Text, order: Order }

fn redeem(caller: SignedIn<Text>, request: Request, new: NewRedemption) -> Response {
  claim before redeeming.redeem(_, typed, order, _, _) { typed == new.code and order == new.order }

  database.write(request, caller, (state, tx) => {
    access.permit(state, tx.user_id, :redeem)
    key = redeeming.redeem(edit state, new.code, new.order, access.user_name(tx), tx.now)
    Created(view(state, key) else panic("a redeemed code is there")).respond()
  })
}
