// A written scenario: what shoppers ask for, and what goes wrong meanwhile.
import ./cart { CartId, Item }
import ./messages { Node }
import ./primary { NodeCount }
import ./shopper { Wish }

const max_cart = 999_999_999_999
const blanks = ascii_set(" \t")

pub type LineNumber = Size

// A shopper's request, with its words as the story repeats them.
pub data Errand { line: LineNumber, shopper: Size, wish: Wish, words: Text }

pub data Link { shopper: Size, server: Node }
pub type Incident = down(Node) | up(Node) | cut(Link) | join(Link) | crash
pub type Line = errand(Errand) | incident(LineNumber, Incident) | free(LineNumber, CartId)

pub fn Line.as_errand(self) -> Errand? {
  if self is :errand(errand) { errand } else { none }
}

pub type Script {
  pub readonly witness_count: NodeCount,
  pub readonly backup_count: NodeCount,
  pub readonly shoppers: Map<Text, Size> = Map(),  // They're numbered as they first appear.
  pub readonly lines: List<Line> = [],
}

pub data BadLine { line: LineNumber, problem: Problem }

pub table Problem | message: LogLine {
  bad_form        | "expected NAME add CART ITEM COUNT, NAME remove CART ITEM, NAME clear CART, NAME read CART, down NODE, up NODE, cut NAME SERVER, join NAME SERVER, crash or free CART"
  lone_cr         | "a carriage return has to be directly followed by a line feed"
  bad_free        | "expected free CART"
  bad_name        | "a shopper's name is an ASCII capital, then any ASCII letters or digits"
  bad_cart        | "a cart is a number from 0 to 999999999999"
  bad_item        | "an item is candle, cocoa, mittens, puzzle, scarf or sled"
  bad_count       | "a count is a number from 1 to 255"
  bad_node        | "only `witness N` or `backup N` can go down or come up"
  bad_server      | "a shopper can only be cut from or joined to `primary` or `witness N`"
  no_such_witness | "there's no such witness: they're counted from 0, and --witnesses says how many"
  no_such_backup  | "there's no such backup: they're counted from 0, and --backups says how many"
}

// Fails with the first bad line.
pub fn parse(source: [u8], witness_count: NodeCount, backup_count: NodeCount) -> Script {
  var script = Script { witness_count, backup_count }
  text = source.utf8_lossy()  // Every word is ASCII, so only a comment gets away with a bad byte.
  for index, written in text.lines() {
    line = index + 1

    // An editor may show what follows a lone CR as a line of its own, which a comment would hide.
    if written.has('\r') { fail BadLine { line, problem: :lone_cr } }
    words = written.cut('#').0.split_in(blanks).filter(word => not word.is_empty())
    if words.is_empty() { continue }
    parsed = script.parse_line(line, words) catch problem { fail BadLine { line, problem } }
    script.lines.push(parsed)
  }

  script
}

fn Script.parse_line(edit self, line: LineNumber, words: [Str]) -> Line {
  match words {
    ["crash"] => :incident(line, :crash)
    ["down", ..] => :incident(line, :down(@parse_node(words[1..])))
    ["up", ..] => :incident(line, :up(@parse_node(words[1..])))
    ["cut", name, ..] => :incident(line, :cut(@parse_link(name, words[2..])))
    ["join", name, ..] => :incident(line, :join(@parse_link(name, words[2..])))
    ["free", cart] => :free(line, parse_cart(cart))
    ["free", ..] => fail Problem.bad_free
    else => {
      wish = parse_wish(words[1..])
      :errand(Errand { line, shopper: @parse_shopper(words[0]), wish, words: words.join(" ") })
    }
  }
}

fn Script.parse_shopper(edit self, name: Str) -> Size {
  is_name =
    name.get(0) is some('A'..='Z') and name.bytes.all(byte => byte.is_letter() or byte.is_digit())
  if not is_name { fail Problem.bad_name }
  @shoppers.get_or_insert(name, @shoppers.size)
}

fn Script.parse_node(self, words: [Str]) -> Node {
  match words {
    ["witness", index] =>
      :witness(parse_number(index, 0, @witness_count - 1) else fail Problem.no_such_witness)
    ["backup", index] =>
      :backup(parse_number(index, 0, @backup_count - 1) else fail Problem.no_such_backup)
    else => fail Problem.bad_node
  }
}

fn Script.parse_link(edit self, name: Str, server: [Str]) -> Link {
  shopper = @parse_shopper(name)
  match server {
    ["primary"] => Link { shopper, server: :primary }
    ["witness", _] => Link { shopper, server: @parse_node(server) }
    else => fail Problem.bad_server
  }
}

fn parse_wish(words: [Str]) -> Wish {
  match words {
    ["add", cart, item, count] =>
      :change(parse_cart(cart), :add(parse_item(item), parse_count(count)))
    ["remove", cart, item] => :change(parse_cart(cart), :remove(parse_item(item)))
    ["clear", cart] => :change(parse_cart(cart), :clear)
    ["read", cart] => :look(parse_cart(cart))
    else => fail Problem.bad_form
  }
}

fn parse_cart(word: Str) -> CartId { parse_number(word, 0, max_cart) else fail Problem.bad_cart }
fn parse_item(word: Str) -> Item { Item.from_name(word) else fail Problem.bad_item }
fn parse_count(word: Str) -> u8 { u8(parse_number(word, 1, 255) else fail Problem.bad_count) }

fn parse_number(word: Str, lowest: Size, highest: Size) -> Size? {
  number = try word.bytes.parse_digits(10)
  if lowest <= number <= highest { number } else { none }
}
