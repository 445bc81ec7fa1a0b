// A log that loses no line. The standard one gives up on a slow reader once a stop signal has come.
pub data WholeLog {}

pub WholeLog is Log {
  // This waits for as long as the reader does. If it fails, there's nowhere left to say so.
  fn line(self, text: LogLine) { _ = Stderr.write("{text}\n") }

  forward record, is_enabled  // The program logs no records.
}
