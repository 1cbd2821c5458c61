// Every list takes `limit`, and as `from` the `next` of the page before.
pub type PageSize = Int where 1 <= it <= 200

pub const usual_size = 50
