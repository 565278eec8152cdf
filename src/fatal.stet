// A failure that ends the program, from whichever task it comes.
pub data Fatal { exit_code: u8, message: LogLine }
