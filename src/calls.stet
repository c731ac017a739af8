// A system call, and what a filter can say about one.

pub const arg_count = 6
pub const max_number: u32 = 0xffff_ffff
pub const all_bits: u64 = 0xffff_ffff_ffff_ffff

pub type ArgIndex = u8 where it < arg_count
pub type Args = [u64; arg_count]
pub data Call { number: u32, args: Args = [0; arg_count] }

// Linux's range for error codes. An errno of 0 would make a refused call look like a success.
pub type Errno = u16 where 1 <= it <= 4095

pub type Verdict = allow | log | errno(Errno) | trap | kill

pub table Verdict.strictness(self) -> Int {
  :allow    => 0
  :log      => 1
  :errno(_) => 2
  :trap     => 3
  :kill     => 4
}

pub fn Verdict.is_refusal(self) -> Bool { self is not :allow | :log }

Verdict is Shown {
  fn text(self) -> Text {
    match self {
      :allow => "allow"
      :log => "log"
      :errno(code) => "errno {code}"
      :trap => "trap"
      :kill => "kill"
    }
  }
}
