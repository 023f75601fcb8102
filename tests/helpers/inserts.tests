// Variants that hold values, for the tests' strips.
import ./console { Gain }

pub type Insert = off | delay(time: Int)

// A rack's insert may also hold a record that has defaults, or several values that don't.
pub data Gate { threshold: Gain = 0, hold: u8 = 50 }
pub type RackInsert = off | gate(Gate) | delay(time: u16, mix: u8)
