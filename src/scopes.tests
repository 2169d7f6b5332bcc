// Scopes, for the tests of shares and buckets.
import ./shares { Role, Scope }

// Returns the scope of a change that gives each hop the role with that initial, or "-" for none.
pub fn scope_of(initials: Str) -> Scope {
  roles = initials.bytes.map(initial => match initial {
    'l' => Role.leaver
    'j' => Role.joiner
    'r' => Role.reweighted
    else => Role.bystander
  })

  Scope { roles, allows_any_move: initials.has('r') }
}

pub fn rebalance_of(hop_count: Size) -> Scope {
  Scope { roles: List.filled(hop_count, Role.bystander), allows_any_move: true }
}
