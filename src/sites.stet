// Names for operations that mean the same in every build of a recipe file.
import ./environment { Question }
import ./expressions { Place }

// An operation, as it was run for one target.
pub data Site { target: Text, place: Place }

// A question that an operation put to the environment. Asking it again in a loop is the same
// lookup.
pub data Lookup { site: Site, question: Question }
