// A scene starts on Monday 2027-03-01, just after 09:00 UTC.
import time
import server/scenarios { checkpoint, move_clock }

// Sets the server's clock to a time such as "2027-03-04T09:00:00Z".
pub fn skip_to(text: Str) {
  wanted = time.parse(text) else panic("that's a time")
  move_clock(Duration.from_ms(wanted.ms() - checkpoint().at))
}

// By then March 1 is over everywhere.
pub const march_4 = "2027-03-04T09:00:00Z"
