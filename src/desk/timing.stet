// How long the desk waits for things.
part of desk

// The first two are on top of the network's longest round trip. A call has to be the shorter, or it
// could be won by a cutter that the desk has already given up on.
const offer_seconds = 30     // How long a call stays open.
const silence_seconds = 300  // How long a cutter can go unheard before its parts are passed on.
const retry_seconds = 300    // How long to leave a group that nobody had room for.

// After this long of hearing nobody, the desk may have been the one that was cut off.
const outage_seconds = 60

// With no news, how often the desk looks for groups whose time has come.
const look_seconds = 10

// An overdue lot that can be done this soon isn't split. More calls would gain it little, and a
// desk that had fallen behind would never catch up.
const soon_seconds = 600

// The claims use these figures, which are what README.md and NOTES.md promise. They repeat the
// constants on purpose: if a claim used the constant, a slip in that would change the claim too,
// and the proof would still pass.
spec fn promised_offer_seconds() -> Int { 30 }
spec fn promised_silence_seconds() -> Int { 300 }
spec fn promised_retry_seconds() -> Int { 300 }
spec fn promised_outage_seconds() -> Int { 60 }
spec fn promised_look_seconds() -> Int { 10 }
