test "locks read back from their notation" (locks: Locks) {
  expect Locks.parse(locks.notation()) == locks
}

expect no_locks.toggled(:finn).toggled(:bo).notation() == "bo-finn"
expect Locks.parse("") == no_locks
expect Locks.parse("bo-gus") is none
