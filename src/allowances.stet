// How much may be stored. It's a port so that tests can reach these limits with small captures.

pub data Allowances {
  bytes_per_member: Size = 32 << 30,

  // Other writers wait for a change, and it may write 64 MiB at most.
  bytes_per_packed_curve: Size = 32 << 20,
}

pub port Allowed {
  get() pure -> Allowances
}

pub Allowances is Allowed {
  fn get(self) -> Allowances { self }
}

default Allowed = Allowances {}
