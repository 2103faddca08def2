// Sites by the names that a player knows. Each kind is numbered from 1, from left to right.
import ./wood { Site }

pub const left_bough: Site = 1
pub const right_bough: Site = 2

pub fn limb(number: Int) -> Site { Site(2 + number) }
pub fn branch(number: Int) -> Site { Site(6 + number) }
pub fn twig(number: Int) -> Site { Site(14 + number) }
