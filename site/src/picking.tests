// Turns a generated number into one of the choices.
pub fn picked<T>(choices: [T], choice: u8) -> read T { choices[Int(choice) % choices.size] }
