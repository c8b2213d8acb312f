// What an output is to the job. Its role decides how far it's projected, whether it needs an
// estimate, whether it can be in doubt, and whose doubts it can end.
import ./fit { Bytes }
import ./inputs { Progress }
import ./kinds { KindId }

pub type Role =
  | log          // It takes space, but is never in doubt.
  | export       // outside a batch, or in one while several reels are open
  | own(KindId)  // a batch's export that ends with the open reel
  | shared       // a batch's export that has been open with two reels in turn
  | resting      // a shared export that's closed until the next reel

// A log may be written too seldom to learn from, and no sample can teach anything about an export
// while it's closed. So those two may go by their pace so far.
pub fn Role.needs_estimate(self) -> Bool { self is not :log | :resting }

// How much more of the input it will be written for.
pub fn Role.remaining(self, progress: Progress) -> Bytes {
  if self is :own(_) { progress.remaining_in_open } else { progress.remaining }
}
