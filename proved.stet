// The package's proved promises, which its users can't import. Nothing can be proved of a walk that
// a user has yet to write, so these laws make the package's real calls with walks of their own.
part laws/lists     // Which lists share a snapshot, how it's numbered, and that it's restored.
part laws/trees     // The same for trees, with the user's own keys.
part laws/tables    // What a table shows, and which snapshots it accepts.
part laws/listing   // What happens when the user lists the fields.
part laws/refusals  // When a scrub is refused.
part laws/numbers   // Which identifiers, and which times, get the same numbers.

// These hold the types, walks and lemmas that the laws need, and promise nothing themselves.
part laws/support/events, laws/support/numbering_lemmas
part laws/support/jobs, laws/support/job_walks, laws/support/tree_lemmas

import ./numbering {
  by_first_appearance, by_rank, counts_up, has_no_gaps, keeps_order, keeps_repeats,
}
import ./scrub { Fields, IdPlaceholder, Restorer, Scrubber, TimePlaceholder, Visitor, WrongTable }
