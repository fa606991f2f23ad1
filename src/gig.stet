// A gig is one game: who hosts it, and who stands in its line.

pub data Gig { host_id: Text, created: Moment }
