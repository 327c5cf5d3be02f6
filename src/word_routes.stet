// The routes for the list of blocked words.
import error
import json { Json }
import server/http { Request, Response, SignedIn }
import server/verbs { Verbs }
import ./access
import ./code
import ./paging { Page, Wanted }
import ./saving
import ./state { database }
import ./replies

pub fn add_routes(edit router: http.Router<Text>) {
  router.read("GET /blocked-words", list)
  router.write("POST /blocked-words", add)
  router.write("DELETE /blocked-words/:word", remove)
}

fn list(caller: SignedIn<Text>, request: Request, wanted: Wanted) -> Page<Text> {
  viewer = access.viewer_of(caller)
  database.read(request, state => replies.list_words(state, viewer, wanted))
}

data NewWords is Json { words: List<Text> }

fn add(caller: SignedIn<Text>, request: Request, new: NewWords) -> Response {
  saving.write(request, caller, (state, tx) => {
    access.permit(state, tx.user_id, :block_words)
    for at, word in new.words {
      key = error.check_field("words[{at}]", code.key_of(word), "isn't text that a code can have")
      state.blocked.add(key, word)
    }

    http.empty(204)
  })
}

fn remove(caller: SignedIn<Text>, request: Request, word: Str) -> Response {
  saving.write(request, caller, (state, tx) => {
    access.permit(state, tx.user_id, :block_words)
    key = error.found(code.key_of(word))
    if not state.blocked.by_key.has(key) { fail error.not_found() }
    state.blocked.remove(key)
    http.empty(204)
  })
}
