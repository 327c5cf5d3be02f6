// The routes that show codes and redeem them.
import json { Json }
import server/http { Created, Reply, Request, Response, SignedIn }
import server/verbs { Verbs }
import ./access
import ./label { Label }
import ./paging { Page, Wanted }
import ./redeeming
import ./replies { CodeView }
import ./saving
import ./state { database }

pub fn add_routes(edit router: http.Router<Text>) {
  router.read("GET /batches/:id/codes", list)
  router.read("GET /codes/:typed", show)
  router.write("POST /redemptions", redeem)
}

fn list(caller: SignedIn<Text>, request: Request, id: Str, wanted: Wanted) -> Page<CodeView> {
  viewer = access.viewer_of(caller)
  database.read(request, state => replies.list_codes(state, viewer, id, wanted))
}

fn show(caller: SignedIn<Text>, request: Request, typed: Str) -> CodeView {
  viewer = access.viewer_of(caller)
  database.read(request, state => replies.show_code(state, viewer, typed))
}

data NewRedemption is Json { code: Text, order: Label }

fn redeem(caller: SignedIn<Text>, request: Request, new: NewRedemption) -> Response {
  claim before redeeming.redeem(_, typed, order, _, _) { typed == new.code and order == new.order }

  saving.write(request, caller, (state, tx) => {
    access.permit(state, tx.user_id, :redeem)
    key = redeeming.redeem(edit state, new.code, new.order, access.user_name(tx), tx.now)
    Created(replies.code_view(state, key) else panic("a redeemed code is there")).respond()
  })
}
