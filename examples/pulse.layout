# A packet of pulse samples, packed to the bit.
Pulse = {
  worn: u1
  battery: optional(u1) u7
  samples: list(u7) of u18
}
