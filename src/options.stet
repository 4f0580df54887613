// The commands and their options. The comments on their declarations are the text of --help.
import big { Integer }
import cli
import ./goal { Goal, MostAdjustments, Positive }
import ./memory
import ./paging { PageNumber }
import ./syllables

// Finds phrases whose letter values add up to a year.
pub data Options { common: Common, command: Command }

// What every command takes.
pub data Common {
  year: Positive,                               // what the letters have to add up to
  syllables: syllables.Required,                // a phrase's length, or a range such as 8-9
  dotted: Bool,                                 // count only the dotted letters
  adjust: Allowance?,                           // let a phrase use up to N adjustments (1 or 2)
  memory: memory.Limit = memory.default_limit,  // stop if the search needs more megabytes
}

pub type Command =
  | count(workbook: cli.File)         // count the phrases that total the year
  | list(workbook: cli.File, Paging)  // show a page of them, with their arithmetic
  // offer the fewest word changes to a draft
  | revise(workbook: cli.File, draft: List<Text>, Revising)

pub data Revising {
  locked: List<Text>,  // a word of the draft that mustn't change
  paging: Paging,
}

pub data Paging {
  page: PageNumber = Integer.from_int(1),  // which page to show
  per_page: Positive = 10,                 // how many phrases a page has
}

pub type Allowance { most: MostAdjustments }

pub Allowance is Shown {
  fn text(self) -> Text { "{@most}" }
}

pub Allowance is FromText {
  misfit = "has to be 1 or 2"

  fn read(text: Str) -> Allowance? {
    match text {
      "1" => Allowance { most: 1 }
      "2" => Allowance { most: 2 }
      else => none
    }
  }
}

pub Options is cli.Cli { command as "COMMAND" }

pub Common is cli.Cli {
  year as "-y --year N",
  syllables as "-s --syllables N",
  dotted as "-d --dotted",
  adjust as "--adjust N",
  memory as "--memory MB"
}

pub Revising is cli.Cli { locked as "-l --lock WORD" }
pub Paging is cli.Cli { page as "-p --page N", per_page as "-n --per-page N" }

pub fn Common.goal(self) -> Goal {
  Goal {
    year: @year,
    syllables: @syllables,
    counting: if @dotted { :dotted_only } else { :every_letter },
    most_adjustments: @adjust?.most else 0,
  }
}
