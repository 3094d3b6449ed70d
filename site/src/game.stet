// The job in hand.
import ./yard/jobs
import ./yard/yard { Yard }

pub var yard = Yard(jobs.all[0])
