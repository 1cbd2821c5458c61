// Every list takes `limit`, and as `from` the `next` of the page before.
import server/http

pub type PageSize = Int where 1 <= it <= 200

pub const usual_size = 50

// The query of a list that takes nothing else.
pub data PageQuery { from: Text = "", limit: PageSize = usual_size }
pub PageQuery is http.Query
