import ./letters
import ./syllables { Range }

pub type Positive = Int where it >= 1, "has to be 1 or more"
pub type MostAdjustments = Int where 0 <= it <= 2

// What a phrase has to reach.
pub data Goal {
  year: Positive,
  syllables: Range,
  counting: letters.Counting,
  most_adjustments: MostAdjustments = 0,
}
