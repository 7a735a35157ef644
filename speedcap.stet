// Speed caps for mobile robots that share a floor with people, from measured stopping distances.

pub module

// A panic or a hang in a control loop would leave the drive at its last speed.
must not panic
must terminate
must be proved
