// Reads a line that the player typed.
import printf
import ./games { Month }
import ./layout { Place, Plot, Row, all_places, all_rows }
import ./orchards { Orchard }
import ./orders { Order }
import ./varieties { Count, Variety, most_per_limb }

pub type Command = order(Order) | next(until: Month?) | undo | quit | show(Screen) | book(Chapter)

pub type Screen = help | map | look(List<Place>) | varieties | pollen(Variety?) | prices

pub type Chapter = summary | year(Int) | limbs(List<Place>, year: Int?)

// Why a line makes no sense, in words for the player.
pub data Misread { message: Text }

// The orchard is needed to find the limbs that a variety's name stands for.
pub fn parse(line: Str, orchard: Orchard) -> Command {
  lowered = line.lower_ascii().replace(",", " ")
  words = lowered.words().list()
  verb = words.first() else fail Misread { message: "Type help for the commands." }
  rest = words[1..]
  match verb {
    "graft" => :order(parse_graft(rest, orchard))
    "thin" => :order(parse_thin(rest, orchard))
    "pick" => :order(:pick(parse_limbs(rest, orchard)))
    "hire" => :order(:hire(parse_hands(rest)))
    "candles" => :order(:candles(parse_trees(rest, orchard)))
    "hedge" => :order(:hedge(parse_rows(rest)))
    "next" | "n" => parse_next(rest)
    "undo" => alone(words, :undo)
    "quit" | "exit" => alone(words, :quit)
    "help" | "?" => :show(:help)
    "map" => alone(words, :show(:map))
    "look" => :show(if rest.is_empty() { :map } else { :look(parse_limbs(rest, orchard)) })
    "varieties" => alone(words, :show(:varieties))
    "pollen" if rest.is_empty() => :show(:pollen(none))
    "pollen" => :show(:pollen(parse_variety(rest.join(" "))))
    "book" | "books" => :book(parse_chapter(rest, orchard))
    "market" => alone(words, :show(:prices))
    else => fail Misread { message: "There's no command {quoted(verb)}. Type help for a list." }
  }
}

fn alone(words: [Str], take command: Command) -> Command {
  if words.size > 1 { fail Misread { message: "Type {words[0]} by itself." } }
  command
}

fn parse_graft(words: [Str], orchard: Orchard) -> Order {
  if words.size < 2 {
    fail Misread { message: "Say where and what, as in: graft B2.3 cox" }
  }

  variety = parse_variety(words[words.size - 1])
  :graft(parse_limbs(words[..words.size - 1], orchard), variety)
}

fn parse_thin(words: [Str], orchard: Orchard) -> Order {
  at = words.find("to") else return :thin(parse_limbs(words, orchard), none)
  if words[at + 1..] is [word]
      and word.to_int() is some(number)
      and Count.of(number) is some(keep) {
    return :thin(parse_limbs(words[..at], orchard), keep)
  }

  fail Misread {
    message: "Leave from 0 to {most_per_limb} apples on each limb, as in: thin B2 to 150",
  }
}

fn parse_hands(words: [Str]) -> Size {
  if words.is_empty() { return 1 }
  if words is [word] and word.to_int() is some(count) and 1 <= count <= games.most_hands {
    return count
  }

  fail Misread { message: "Hire from 1 to {games.most_hands} hands, as in: hire 2" }
}

// A tree is asked for once, however many of its limbs are named.
fn parse_trees(words: [Str], orchard: Orchard) -> List<Plot> {
  var wanted = List<Plot>()
  for place in parse_limbs(words, orchard) { _ = wanted.push_unique(place.plot) }
  wanted
}

fn parse_rows(words: [Str]) -> List<Row> {
  if words.is_empty() {
    fail Misread { message: "Say which rows, from 1 to 4 or all, as in: hedge 1 2" }
  }

  var wanted = List<Row>()
  for word in words {
    named = all_rows.filter(row => word == "all" or word == "{row + 1}")
    if named.is_empty() {
      fail Misread { message: "{quoted(word)} isn't a row. A hedge runs along row 1, 2, 3 or 4." }
    }

    for row in named { _ = wanted.push_unique(row) }
  }

  wanted
}

fn parse_next(words: [Str]) -> Command {
  if words.is_empty() { return :next(none) }
  if words is [word] and Month.from_name(word) is some(month) { return :next(month) }
  fail Misread { message: "You can wait for March, June, August, September or October." }
}

// A number at the end is a year, and not a row.
fn parse_chapter(words: [Str], orchard: Orchard) -> Chapter {
  last = words.last() else return :summary
  year = last.to_int() else return :limbs(parse_limbs(words, orchard), none)
  if words.size == 1 { return :year(year) }
  :limbs(parse_limbs(words[..words.size - 1], orchard), year)
}

fn parse_variety(word: Str) -> Variety {
  if Variety.from_name(word) is some(variety) { return variety }
  names = Variety.all.map(variety => variety.title).join(", ")
  fail Misread { message: "{quoted(word)} isn't a variety. End with one of {names}." }
}

// The limbs that any of the words names, once each, in the order that they were asked for.
fn parse_limbs(words: [Str], orchard: Orchard) -> List<Place> {
  if words.is_empty() {
    fail Misread { message: "Say which limbs, such as B2, B2.3 or all." }
  }

  var chosen = List<Place>()
  for word in words {
    named = all_places.filter(place => is_name_for(word, place, orchard.limb(place).variety))
    if named.is_empty() {
      fail Misread { message: "No limb here goes by {quoted(word)}. They run from A1.1 to E4.3." }
    }

    for place in named { _ = chosen.push_unique(place) }
  }

  chosen
}

// Any part of a label can be left out: b2.3 is also in b2, b, 2, b.3, 2.3 and .3.
fn is_name_for(word: Str, place: Place, variety: Variety) -> Bool {
  if word == "all" or word == variety.name { return true }
  label = place.label().lower_ascii()
  word.trim_prefix(label[..1]).trim_prefix(label[1..2]).trim_prefix(label[2..]).is_empty()
}

// A stray arrow key puts control codes in a word, and they mustn't go back to the terminal.
fn quoted(word: Str) -> Text { "\"{printf.replace_control_chars(word)}\"" }
