// The package's rules, by subject. These files hold only proofs, and users can't import them. What
// a single call guarantees is claimed at the top of its own function.

must be proved

import ./proved/envelope_rules  // The stopping distance and the stopping time.
import ./proved/cap_rules       // How fast a cap the ordinary check grants.
import ./proved/reason_rules    // Its refusals, and the rows that it names.
import ./proved/steady_rules    // The steady check.
import ./proved/order_rules     // That the order of the rows changes nothing.
