import random

fn lines_of(source: [u8]) -> List<Line> { parse(source, 3, 2).lines }

test "each kind of request is read, and a name stands for one shopper" {
  source = "Ann add 7 cocoa 255\nB2 remove 0 sled\nANN clear 999999999999\nAnn read 7"
  errands = lines_of(source).filter_map(line => line.as_errand())
  expect errands.map(errand => errand.shopper) == [0, 1, 2, 0]
  expect errands.map(errand => errand.wish) == [
    :change(7, :add(:cocoa, 255)),
    :change(0, :remove(:sled)),
    :change(999_999_999_999, :clear),
    :look(7),
  ]
}

test "each kind of incident is read" {
  expect lines_of("down witness 2\nup backup 1\ncut A primary\njoin B witness 0\ncrash\n") == [
    :incident(1, :down(:witness(2))),
    :incident(2, :up(:backup(1))),
    :incident(3, :cut(Link { shopper: 0, server: :primary })),
    :incident(4, :join(Link { shopper: 1, server: :witness(0) })),
    :incident(5, :crash),
  ]
}

test "a cart to free is written as in a request" {
  expect lines_of("free 0\n free\t007 # Ann's\nfree 999999999999")
    == [:free(1, 0), :free(2, 7), :free(3, 999_999_999_999)]
}

test "comments and blank lines are counted, and words are kept as written" {
  expect lines_of("\u{feff}# crash\r\n \t\r\n\n\tAnn  read\t007# crash\r\n")
    == [:errand(Errand { line: 4, shopper: 0, wish: :look(7), words: "Ann read 007" })]
  expect lines_of("") == []
}

test "only a comment may have bytes that aren't UTF-8" {
  latin: [u8; 1] = [0xe9]
  expect lines_of(concat(["crash # caf", latin])) == [:incident(1, :crash)]
  expect lines_of(concat(["Ren", latin, " read 1"])) fails BadLine { line: 1, problem: :bad_name }
}

test "the first bad line is refused, with what's wrong" {
  (bad, expected) = each(
    ("Ann", Problem.bad_form),
    ("Ann buy 1", Problem.bad_form),
    ("Ann add 1 sled", Problem.bad_form),
    ("Ann remove 1 sled 1", Problem.bad_form),
    ("Ann read\u{c}1", Problem.bad_form),
    ("crash now", Problem.bad_form),
    ("cut", Problem.bad_form),
    ("Free 1", Problem.bad_form),
    ("\rcrash", Problem.lone_cr),
    ("crash\r\r", Problem.lone_cr),
    ("# \r ", Problem.lone_cr),
    ("Ann buy\r1", Problem.lone_cr),
    ("free", Problem.bad_free),
    ("free 1 2", Problem.bad_free),
    ("free read 1", Problem.bad_free),
    ("free Ann", Problem.bad_cart),
    ("free +1", Problem.bad_cart),
    ("free 1000000000000", Problem.bad_cart),
    ("ann read 1", Problem.bad_name),
    ("An_n read 1", Problem.bad_name),
    ("Zoë read 1", Problem.bad_name),
    ("join 1 primary", Problem.bad_name),
    ("Ann read 1000000000000", Problem.bad_cart),
    ("Ann read 18446744073709551617", Problem.bad_cart),
    ("Ann clear +1", Problem.bad_cart),
    ("Ann clear -0", Problem.bad_cart),
    ("Ann remove 1 Sled", Problem.bad_item),
    ("Ann add 1 sled 0", Problem.bad_count),
    ("Ann add 1 sled 256", Problem.bad_count),
    ("down primary", Problem.bad_node),
    ("up witness", Problem.bad_node),
    ("up backup 0 1", Problem.bad_node),
    ("cut Ann backup 0", Problem.bad_server),
    ("join Ann primary 0", Problem.bad_server),
    ("down witness 3", Problem.no_such_witness),
    ("cut Ann witness 3", Problem.no_such_witness),
    ("up backup 2", Problem.no_such_backup),
    ("up backup -1", Problem.no_such_backup),
  )
  expect refusal("crash\n\n{bad}\nnonsense") == BadLine { line: 3, problem: expected }
}

test "a CR at the file's end is refused, unless an earlier line is bad" {
  expect refusal("crash\r\n{each("", "crash", "# c")}\r") == BadLine { line: 2, problem: :lone_cr }
  expect refusal("\u{feff}\r") == BadLine { line: 1, problem: :lone_cr }
  expect refusal("Ann\n\r") == BadLine { line: 1, problem: :bad_form }
}

fn refusal(source: Str) -> BadLine? {
  _ = lines_of(source) catch bad { return bad }
  none
}

const pieces: List<List<u8>> = [
  copy "crash".bytes,
  ['#'],
  [' '],
  ['\n'],
  ['\r', '\n'],
  ['\r'],
  [0xe2],
]

// Counts the commands that someone sees in an editor, where any CR or LF starts a new line.
fn commands_shown(source: [u8]) -> Int {
  rows = source.replace("\r", "\n")
  rows.split('\n').filter(row => not row.cut('#').0.trim().is_empty()).size
}

test "a script that's accepted has every command that an editor shows" (seed: Int) {
  var rng = random.new(seed)
  for _ in 0..200 {
    source = List.filled_by(rng.below(8), _ => pieces[rng.below(pieces.size)]).flat_map(it => it)
    accepted = lines_of(source) catch _ { continue }
    expect accepted.size == commands_shown(source)
  }
}

// This has no `else`, so a new kind of line has to be given its form.
fn form_of(line: Line) -> Str {
  match line {
    :errand(errand) => match errand.wish {
      :change(_, :add(_, _)) => "NAME add CART ITEM COUNT"
      :change(_, :remove(_)) => "NAME remove CART ITEM"
      :change(_, :clear) => "NAME clear CART"
      :look(_) => "NAME read CART"
    }
    :incident(_, :down(_)) => "down NODE"
    :incident(_, :up(_)) => "up NODE"
    :incident(_, :cut(_)) => "cut NAME SERVER"
    :incident(_, :join(_)) => "join NAME SERVER"
    :incident(_, :crash) => "crash"
    :free(_, _) => "free CART"
  }
}

test "the message for a line of no known form lists every form" (lines: List<Line>) {
  message = "{Problem.bad_form.message}"
  for line in lines { expect message.contains(form_of(line)) }
}
