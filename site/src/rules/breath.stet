// What she can do to an end of the straw.
import ./tube { End }

pub type Way = blow | sip

// What she's trying to do with her mouth, and where.
pub data Breath { way: Way, end: End }

pub fn blow(end: End) -> Breath { Breath { way: :blow, end } }
pub fn sip(end: End) -> Breath { Breath { way: :sip, end } }

pub type Strength = full | gentle

// What's really on an end, once it's known whether her lips can reach it.
pub type Cover = open | thumb | lips(Way, Strength)

pub fn Cover.is_gentle_breath(self) -> Bool { self is :lips(_, :gentle) }
