// Runs the large cases of test/loops.stet with a hundred seeds, which takes too long for the gate.
//
//     stet build slow/loops.stet -o tmp/loops && tmp/loops

import ../test/loops

fn main() { loops.check_large_cases(100) }
