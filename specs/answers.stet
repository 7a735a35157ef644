// How the rules compare two answers. Only claims use this file.

import ../speedcap { Answer }

// Whether a caller can't tell two answers apart.
pub spec fn are_alike(a: Answer, b: Answer) -> Bool {
  match a {
    :granted(cap) => b is :granted(other)
      and other.speed() == cap.speed()
      and other.conditions() == cap.conditions()
      and other.limit() == cap.limit()
    :refused(refusal) => b is :refused(other) and other == refusal
  }
}
