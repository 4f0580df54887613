import ./letters

pub type Positive = Int where it >= 1, "has to be 1 or more"

// What a phrase has to reach.
pub data Goal { year: Positive, syllables: Positive, counting: letters.Counting }
