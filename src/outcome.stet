// How a command that gave an answer ends.
pub table Outcome | exit_code: u8 {
  clear           | 0
  conflict        | 1
}
