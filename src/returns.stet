// A member who regains a seat, or an organization that's restored. Until then an answer couldn't be
// corrected, so any from before is asked for again.
