// A part of the building.
import ./name { Name }

pub const max_zones = 64

pub type ZoneId = Int where 0 <= it < max_zones

pub data Zone { name: Name }
