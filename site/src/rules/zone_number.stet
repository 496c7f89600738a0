// A zone is known by its number, in the plan, on the page and in the robots' programs. Its position
// in a list of zones is a plain Int, called `index`. The code converts only by these functions,
// while a claim that checks them counts for itself.

// The numbers count from 1. A choice may have one that no zone has.
pub type ZoneNumber = distinct Int

pub fn number_at(index: Int) -> ZoneNumber { ZoneNumber(index + 1) }
pub fn ZoneNumber.index(self) -> Int { Int(self) - 1 }

// Whether there's a zone of this number, if there are so many in all.
pub fn ZoneNumber.is_among(self, zone_count: Int) -> Bool { 1 <= Int(self) <= zone_count }

pub fn ZoneNumber.name(self) -> Text { "Z{self}" }

expect number_at(2).name() == "Z3" and ZoneNumber(3).index() == 2
