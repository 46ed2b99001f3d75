// Limits a table's talk, in the bytes that each listener is sent. Together with the table's other
// news, it has to stay under the 4 KB a second that a slow player reads, and a burst of both has to
// fit in their outbox. That news takes up to about 1,200 bytes a second, and 32 KB in a burst.
import rate_limit { Bucket, BucketLimit }
import ./game { max_giants }

// Each seat has a little of its own, so that one player's flood can't silence the others. Its burst
// holds the longest line, even if each byte that was typed has become a three-byte U+FFFD.
const seat_limit = BucketLimit { n: 100, per: 1s, burst: 1000 }
const common_limit = BucketLimit { n: 2000, per: 1s, burst: 20_000 }

// A seat's bucket stays with the table, so leaving and coming back doesn't refill it.
pub type Airtime { by_seat: List<Bucket>, common: Bucket }

pub fn Airtime.new(now: MonotonicTime) -> Airtime {
  Airtime {
    by_seat: List.filled(max_giants, Bucket.full(seat_limit, now)),
    common: Bucket.full(common_limit, now),
  }
}

// Returns false, and spends nothing, if this seat has to wait before it says that much.
pub fn Airtime.spend(edit self, seat: Int, bytes: Int, now: MonotonicTime) -> Bool {
  (@by_seat[seat].try_take_many(seat_limit, now, bytes) is :allowed
      or @common.try_take_many(common_limit, now, bytes) is :allowed) catch _ {
    panic("a line is longer than a burst")
  }
}
