// What a check has found of one kind of warning, and how many of those it shows.

// How many findings of each kind a brief report shows.
pub const example_count = 5

// Findings can number far more than the struts do, so a longer list could use up the memory.
pub const max_listed = 1_000_000

pub type ListLimit = Int where 0 <= it <= max_listed

// All are counted, but there may be far too many to list.
pub data Findings<T> { count: Int = 0, examples: List<T> = [] }

pub fn Findings.can_be_listed(self) -> Bool { @count <= max_listed }
