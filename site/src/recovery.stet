// What a crash of the browser took from `:unsent` comes back a moment after the page opens, and
// replaces whatever has been saved there meanwhile.

// Whatever there was to come back has done so.
pub var is_over = false

// Storage answers about a file only after that, which test/crash.mjs checks. There's no such file.
task wait_for_storage {
  _ = await Storage.get_file("recovery")
  @is_over = true
}
