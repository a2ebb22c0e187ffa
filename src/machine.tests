// What the tests of whole commands share: a simulated machine, and three files to put on it.
import server/scenarios
import ./main

pub const untidy = "Package: a\nDepends: z|y,b\n"
pub const tidy = "Package: a\nDepends: b, z | y\n"
pub const wrong = "Package: a\n b\nDepends: z,b\n"

// The message for a file that holds `wrong`.
pub fn mistake_in(name: Str) -> Text {
  "{name}:2: Package must fit on one line, so it can't be continued\n"
}

pub fn with_files(files: [(Str, [u8])], scene: fn()) {
  scenarios.run(main.main, autostart: false, files: files, scene)
}
