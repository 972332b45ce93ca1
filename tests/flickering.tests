// A drive that restarts without failing any call, so that only its session shows what happened.

import ../drive { Drive, Loss, PowerCut, SimDisk }

// Restarts once, after this many reads, writes and flushes, and just before the next.
pub data Flickering { disk: SimDisk, steps_left: Int, loss: Loss = :everything }

fn Flickering.count_down(edit self) {
  if @steps_left == 0 { @disk.restart(@loss) }
  @steps_left -= 1
}

pub Flickering is Drive {
  fn sector_count(edit self) -> Size {
    with Drive = edit @disk { Drive.sector_count() }
  }

  fn begin_session(edit self, session: u64) {
    with Drive = edit @disk { Drive.begin_session(session) }
  }

  fn is_in_session(edit self, session: u64) -> Bool {
    with Drive = edit @disk { Drive.is_in_session(session) }
  }

  fn read(edit self, sector: Size, edit into: [u8]) fails PowerCut {
    @count_down()
    with Drive = edit @disk { Drive.read(sector, edit into) }
  }

  fn write(edit self, sector: Size, bytes: [u8]) fails PowerCut {
    @count_down()
    with Drive = edit @disk { Drive.write(sector, bytes) }
  }

  fn flush(edit self) fails PowerCut {
    @count_down()
    with Drive = edit @disk { Drive.flush() }
  }
}
