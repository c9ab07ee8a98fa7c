# What a smart ring sends to its phone.
Beat = { gap: u16, quality: u8 }

Report = {
  kind: u8
  battery: optional u8
  beats: list(u8) up to 60 of { align 2, beat: Beat }
  event: choice {
    idle
    tap: array 5 of i8
    walk: { align 4, steps: u32 }
  }
  log: list up to 40 of u8
}
