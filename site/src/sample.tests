// The sample's seasons by name, for the tests that change its records directly.

pub const annunciation = Feast.annunciation.season()
pub const george = Feast.george.season()

pub const martyrs_in_cheesefare = pair(:forty_martyrs, :cheesefare)
pub const annunciation_in_lent = pair(:annunciation, :lent)
pub const forerunner_in_pentecost = pair(:forerunner, :pentecost)
