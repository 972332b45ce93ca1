// A drive can restart without failing any call. Its cache is then gone, so a read may bring older
// bytes, and a flush may have had nothing left to save. Neither counts unless the session lasted.

import ../drive { Drive, sector_size }
import ./error { Error }

pub type Session { pub readonly number: u64 }

// Ends any other session on the drive. The number is random, so that no other drive has it.
pub fn Session.begin() -> Session {
  number = Random.bytes(8).load_le64(0)
  Drive.begin_session(number)
  Session { number }
}

pub inline fn Session.check(self) {
  if not Drive.is_in_session(@number) { fail Error.halted }
}

pub inline fn Session.read(self, sector: Size, edit into: [u8]) {
  require into.size % sector_size == 0
  claim if succeeds {
    after Drive.read(_, _) returned _ { Drive.is_in_session(@number) returned true }
  }

  Drive.read(sector, edit into)
  @check()
}

pub fn Session.flush(self) {
  claim if succeeds {
    Drive.flush returned _
      and after Drive.flush returned _ { Drive.is_in_session(@number) returned true }
  }

  Drive.flush()
  @check()
}
