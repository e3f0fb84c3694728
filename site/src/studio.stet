// The design that's open.
import ./design { Design }

pub var design = Design.plain(:slide)

pub fn start_over(take design: Design) { @design = design }
