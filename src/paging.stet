// What every list takes and returns.
import json { Json }
import server/http
import server/store

pub type PageSize = Int where 1 <= it <= 200

// `from` is the `next` of the page before.
pub data Wanted { from: Text = "", limit: PageSize = 50 }
pub Wanted is http.Query

pub fn respond<T: Json + Owned>(page: store.Page<T>) -> http.Response {
  http.json(200, json.object().put("items", page.items).put("next", page.next).finish())
}
