// The fixed texts that several files of tests use. bench/samples.stet makes the random ones.

import ../bench/samples

pub const numbered = samples.numbered_lines(1000)

// Every fiftieth of those lines has g for ġ.
pub const twenty_slips = samples.respelled(numbered, 50, "agviq")

pub const verse = "aġviq aŋun iqaluk siḷa\n"
pub const refrain = verse.repeat(1000).into_bytes()
pub const one_byte_short = concat([refrain[..1150], refrain[1151..]])
