// The exposures of the drawn rooms' shots, as their levels in percent of the darkest shot's. The
// tests in src/ share these with full_size.stet, which can't import a .tests file.
pub const dark = 100
pub const medium = 210
pub const bright = 430

pub const two_shots: List<Int> = [dark, bright]
pub const three_shots: List<Int> = [dark, medium, bright]
pub const four_shots: List<Int> = [dark, 160, 270, bright]
pub const five_shots: List<Int> = [dark, 145, medium, 300, bright]
