// Rounding can take a widened or placed block lower than was meant, so `usable` in finishing.stet
// holds it back by a hair. These margins show why it still ends within a part in a billion of where
// it should.
//
// Each is a share of the frame's height, and follows from those above it. proofs/drift.stet,
// proofs/filling.stet and `usable` prove each step, so a margin that's too tight fails there.

// The most that one line adds to the error in a block's bottom. A line takes a few sums, and each
// rounds by about 1e-16 of a number that's at most a few times the frame's height.
pub const drift_per_line = 1e-14

// The 10,000 lines of `rules.most_lines` add 1e-10. The rest allows for that product's rounding.
pub const drift_of_all_lines = 1.01e-10

// Sharing the room among the gaps rounds by 1e-15 more, and this is a round number above the total.
// So a block's bottom is always this near to where it was meant to be.
pub const most_drift = 1.1e-10

// A block that's held back by a little more than it can drift is sure to stay inside.
pub const safe_hair = 1.2e-10

// `usable` doubles the hair until the block fits, so it stops by about twice the safe one.
//
// A block at the bottom is then short by at most this and `most_drift`, which is 4.1e-10. In the
// middle, the hair is both taken from the room above and added to the room below, so those differ
// by at most 7.1e-10. Both are under the 1e-9 that rules.stet promises.
pub const thickest_hair = 3e-10

// `usable` counts the hair in whole steps, each about as small as rounding can tell apart.
pub const step = 1e-16

// These make 1.25e-10, which is past `safe_hair`, so any try that fails has fewer.
pub const safe_steps = 1_250_000

// The next try has at most twice as many and one more. These make 2.6e-10, which is still under
// `thickest_hair`.
pub const most_steps = 2_600_000

// These make 1.8 frames, so no room is left before the hair gets there, however many lines there
// are. The limit only shows the prover that the loop ends.
pub const steps_past_any_room = 1 << 54
