import ./samples { handy, shallow_port }

test "a ship that's just at a port's limits may enter" {
  expect shallow_port.barrier(handy) is none
}

test "each restriction keeps a ship out" {
  expect shallow_port.barrier(Particulars { ..handy, draught: 10.1 }) is some(:too_deep)
  expect shallow_port.barrier(Particulars { ..handy, length: 181 }) is some(:too_long)
  expect shallow_port.barrier(Particulars { ..handy, banned_from: [7, 2] }) is some(:banned)
  expect shallow_port.barrier(Particulars { ..handy, banned_from: [7] }) is none

  frozen_port = Port { ..shallow_port, has_ice: true }
  expect frozen_port.barrier(handy) is some(:no_ice_class)
  expect frozen_port.barrier(Particulars { ..handy, is_ice_class: true }) is none
}
