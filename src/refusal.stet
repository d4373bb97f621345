// Why a request was refused. A refused request changes nothing.
pub type Refusal =
  | bad       // A line isn't one that can come here, or a word in it is malformed or out of range.
  | denied    // The token is wrong, or the request needs one.
  | checksum  // A piece's bytes don't match its checksum.
  | busy      // The server has no room for this request now.
