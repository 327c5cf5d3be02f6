// Every list is sent a page at a time. A page's `next` is the `from` of the one after it.
import json { Json }
import server/http

type PageSize = Int where 1 <= it <= 1_000
pub data Wanted is http.Query { from: Text = "", limit: PageSize = 100 }

pub data Page<T> { items: List<T>, next: Text? }
pub Page<T: Json> is Json { writes_null = true }
