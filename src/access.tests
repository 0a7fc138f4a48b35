test "with no tokens, only this machine is admitted" {
  access = Access.this_machine_only
  expect access.admits_without_login(addr.parse(each("127.0.0.1", "::1", "::ffff:127.0.0.1")))
  expect not access.admits_without_login(
    addr.parse(each("10.0.0.7", "203.0.113.9")) else panic("it's an address")
  )
  expect not access.admits_without_login(none)
}
