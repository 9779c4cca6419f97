// How much one reply may list. Schedulers can add proposals and comments without end, and a reply
// that's too large is refused whole, which takes its screen with it.

// A proposal counts once for each of its categories, since that's what it costs to list.
pub const max_changes = 1_000
pub const max_changed_songs = 5_000  // in all of those changes together
pub const max_open_changes = 100     // since each is tried on all of its category's songs
pub const max_events = 200
