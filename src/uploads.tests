test "a member's files may fill their quota, but not go over it" {
  require_room(max_bytes_per_member - 10, 10)
  expect require_room(max_bytes_per_member - 10, 11) fails error.Error { status: 403, .. }
}
