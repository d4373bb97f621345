// Why a request was refused. A refused request changes nothing, except that a write which is told
// `ERR busy` may have been saved. memory.stet says how a shortage leads to that reply.
import ./maps { Edition, Region, Tear }
import ./pieces { Checksum }

pub type Refusal =
  | bad                        // A line can't come here, is malformed, or is over a limit.
  | denied                     // The token is wrong, or the request needs one.
  | checksum                   // A piece's bytes don't match its checksum.
  | busy                       // The server has no memory or turn for this request now.
  | edition(next: Edition)     // Only this edition can be published next.
  | missing(Checksum)          // An edition lists a piece that hasn't been stored.
  | full                       // The atlas would have too many regions.
  | torn(Tear)                 // The new edition, or the map that a device holds, doesn't join up.
  | unknown(Region, Edition?)  // There's no such region, or that edition didn't revise it.
