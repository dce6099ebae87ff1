// For the scripts here and the tests in src/, which look for words and not for their layout.

// The text of a screen, with one space for each run of blanks.
pub fn squeeze(screen: Str) -> Text { screen.words().list().join(" ") }
