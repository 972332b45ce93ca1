// Runs the load in load.stet, for timing. It takes the number of loaves, or runs five million.

import ./load { Shift }

fn main() -> u8 {
  shift = match Env.args() {
    [] => Shift {}
    [word] if word.to_int() is some(loaves) and 0 <= loaves <= 1 << 32 => Shift { loaves }
    else => {
      Log.line("usage: bench [LOAVES]")
      return 2
    }
  }

  Console.print("{load.run(shift)}")
  0
}
