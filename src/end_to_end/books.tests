// The workbooks that several of these files use.

pub const book = """
  [letters]
  a 1
  b 2 dotted
  c 3
  [words]
  ab 1 noun
  ba 1 noun verb
  c 1 verb
  bb 1 verb
  cab 2 noun
  [patterns]
  <noun> <verb>
  ab <verb>
  """

// `book`, without its word of two syllables.
pub const short_words = book.replace("cab 2 noun\n", "")

pub const fountain: Str = embed "../../examples/fountain.txt"

pub const unadjusted = """
  [letters]
  a 1
  b 2 dotted
  c 3
  d 10 dotted
  o 0
  [words]
  a 1 noun
  ab 1 noun
  ba 1 verb
  d 1 verb
  cc 1 noun
  [patterns]
  <noun> <verb>
  ab <verb>
  """

pub const adjustable = unadjusted + "\n" + """
  [adjustments]
  add o
  subtract d
  add c
  add ab
  subtract ab
  add b
  subtract c
  """
