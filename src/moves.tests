// Recorded moves for the tests to replay, a line to each. The scripts in test/ play the same files.
const one_year_file: [u8] = embed "../test/one_year.txt"
const five_years_file: [u8] = embed "../test/five_years.txt"

// With seed 1, these survive a year and leave 4,806 young. The file's last move spawns all the
// food, and here it keeps that for a second year.
pub const first_year: Text = one_year_file.utf8_lossy().trim_suffix("spawn all, go\n") + "go"

// With seed 7, these survive five years.
pub const five_years: Text = five_years_file.utf8_lossy()

// The start of that life, up to the moon of tide 6 in its second year, with yearlings waiting.
pub const to_second_moon: Text = five_years.lines()[..42].join("\n")
