// The receiver's limit on exchanges. The sender knows nothing of it.
//
// Any draft that rests on a short check may fail the whole-text checksum, and only the whole text
// is sure to pass. So the last exchange is kept for that, and the draft is due in the one before.

// How many exchanges may still follow a reply. Three or more are as good as no limit.
pub type Room = ample | two_more | one_more | no_more
