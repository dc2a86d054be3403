test "a member's files may fill their quota of 32 GiB, but not go over it" {
  (quota, used) = (Allowed.get().bytes_per_member, 32 * 1_024 * 1_024 * 1_024 - 10)
  require_room(used, 10, quota)
  expect require_room(used, 11, quota) fails error.Error { status: 403, .. }
}
