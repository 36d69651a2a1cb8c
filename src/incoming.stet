// A joined player's line as it arrives. Its size alone decides whether it's read as a command, and
// how much it counts for their pace.
import rate_limit { BucketLimit }
import ./command

// Up to this size, a line that's too long is only refused. Past it, the player is disconnected.
pub const max_refused_size = 4_096

// A client that sends lines faster than this is slowed down, and none of them is lost.
pub const pace = BucketLimit { n: 4, per: 1s, burst: 20 }
const bytes_per_token = 64

pub type Line =
  | fits(List<u8>)
  | too_long
  | far_too_long  // over max_refused_size, and so never read to its end

pub fn Line.new(take bytes: List<u8>) -> Line {
  // No part of a line that's too long is kept, so none can be taken for a command.
  claim result == if bytes.size > 512 { Line.too_long } else { Line.fits(bytes) }

  if bytes.size > command.max_line_size { :too_long } else { :fits(bytes) }
}

// A long line counts as several, since the work of relaying it grows with its words.
pub fn Line.tokens(self) -> Size {
  match self {
    :fits(bytes) => 1 + bytes.size / bytes_per_token
    :too_long => 1
    :far_too_long => 0  // The connection is closed without a wait.
  }
}
