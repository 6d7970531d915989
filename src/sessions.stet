// One sitting at the game: each line that the player types gets one reply.
import ./books
import ./commands { Command, Screen }
import ./games { Game, Month }
import ./news
import ./orders { Order }
import ./rules/ledger
import ./rules/undoing
import ./screens
import ./wording { pounds }

const help: Str = embed "help.txt"

pub type Session {
  pub readonly game: Game,
  earlier: List<Game> = [],  // The game before each step that undo can take back, oldest first.
  is_warned: Bool = false,   // Whether the player has been told of fruit left on the trees.
  pub readonly has_quit: Bool = false,
}
  claim every game in @earlier { undoing.is_same_season(game, @game) }
  claim every at in 1..@earlier.size { undoing.is_safe_step(@earlier[at - 1], @earlier[at]) }
  claim if @earlier.last() is some(game) { undoing.is_safe_step(game, @game) }

  // Nothing that the player types goes back to before weather that has been shown.
  claim every method {
    undoing.seasons_seen(old @game) <= undoing.seasons_seen(@game)
  }

  // Nothing that the player types changes a finished page, and only undo takes back a sale.
  claim every method { (old @game).pages.is_prefix_of(@game.pages) }
  claim every method except [respond, undo] { ledger.keeps_the_books(old @game, @game) }

  // Undo can't reach a sale that was in the books when the month began.
  claim ledger.keeps_the_books(furthest_back(@earlier, @game), @game)
  claim every game in @earlier { ledger.keeps_the_books(@earlier[0], game) }
  claim every method {
    ledger.is_same_month(old @game, @game)
      or ledger.keeps_the_books(old @game, @game)
        and ledger.keeps_the_books(@game, furthest_back(@earlier, @game))
  }
  claim every method {
    ledger.keeps_the_books(furthest_back(old @earlier, old @game), furthest_back(@earlier, @game))
  }

spec fn furthest_back(earlier: [Game], now: Game) -> Game {
  if earlier.is_empty() { now } else { earlier[0] }
}

pub fn Session.new(seed: Int) -> Session { Session { game: Game(seed) } }

pub fn Session.opening(self) -> Text { "{news.welcome(@game.seed)}\n\n{news.of_month(@game)}" }

pub fn Session.respond(edit self, line: Str) -> Text {
  claim ledger.keeps_the_books(old @game, @game)
    or commands.parse(line, (old @game).orchard) returns :undo

  // Any other line that changes the game is one step, unless it ends the season, which is final.
  claim commands.parse(line, (old @game).orchard) returns :undo
    or undoing.records_the_step(old @earlier, old @game, @earlier, @game)
  claim if commands.parse(line, (old @game).orchard) returns :undo and not (old @game).is_over() {
    undoing.takes_back_a_step(old @earlier, old @game, @earlier, @game)
  }

  // The score is final when the lease ends.
  claim if (old @game).pages.size == 12 { @game == old @game }

  command = commands.parse(line, @game.orchard) catch misread {
    return wording.paragraph(misread.message)
  }

  if @game.is_over() and needs_the_lease(command) {
    return "The lease is over. Type book, or quit."
  }

  match command {
    :order(order) => @carry_out(order)
    :next(until) => @wait(until)
    :undo => @undo()
    :show(screen) => show(@game, screen)
    :book(chapter) => books.look_up(@game, chapter)
    :quit => {
      @has_quit = true
      "You shut the orchard gate behind you."
    }
  }
}

fn needs_the_lease(command: Command) -> Bool { command is not :quit | :show(:help) | :book(_) }

fn show(game: Game, screen: Screen) -> Text {
  match screen {
    :help => help.trim_end()
    :map => "{screens.status(game)}\n\n{screens.map(game)}"
    :look(places) => screens.look(game, places)
    :varieties => screens.catalog()
    :pollen(variety) => screens.pollen(game.orchard, variety)
    :prices => screens.prices(game)
  }
}

// A whole order is one step for undo, unless it changed nothing.
fn Session.carry_out(edit self, order: Order) -> Text {
  claim undoing.records_the_step(old @earlier, old @game, @earlier, @game)

  var game = @game
  report = orders.carry_out(edit game, order)
  if game == @game { return report }

  @earlier.push(replace(edit @game, game))
  @is_warned = false
  "{report}\n{screens.status(@game)}"
}

fn Session.undo(edit self) -> Text {
  claim undoing.takes_back_a_step(old @earlier, old @game, @earlier, @game)

  @game = @earlier.pop() else return wording.paragraph(
    "There's nothing to undo this month, and {why_no_way_back(@game)}."
  )

  @is_warned = false
  "Undone.\n{screens.status(@game)}"
}

// Leaving March shows the frost, and leaving September the gale. Undo mustn't turn either into a
// forecast, even of fair weather. Leaving October finishes the year's page.
fn is_left_for_good(month: Month) -> Bool { month is :march | :september | :october }

// With no step left to undo, the month tells which of those was left last.
fn why_no_way_back(game: Game) -> Text {
  match game.month {
    :march if game.year() == 1 => "it's the first of the lease"
    :march => "you can't go back now that last year's page in the books is finished"
    :june | :august | :september => "you can't go back now that you've seen May's weather"
    :october => "you can't go back now that you've seen the autumn's weather"
  }
}

fn is_last_chance_to_pick(game: Game) -> Bool {
  game.month is :october and game.profit_on_trees() > 0
}

fn Session.wait(edit self, until: Month?) -> Text {
  claim undoing.records_the_step(old @earlier, old @game, @earlier, @game)

  if is_last_chance_to_pick(@game) and not @is_warned {
    @is_warned = true
    return "Apples worth {pounds(@game.profit_on_trees())} are still hanging. Type next again to let them rot."
  }

  @is_warned = false
  @earlier.push(@game)
  var passed = ""
  loop {
    invariant @game.seed == (old @game).seed, (old @game).pages.is_prefix_of(@game.pages)
    invariant if undoing.is_same_season(old @game, @game) {
      @earlier == old @earlier + [old @game]
        and (@game == old @game or Int((old @game).month) < Int(@game.month))
    } else {
      @earlier.is_empty() and undoing.seasons_seen(old @game) < undoing.seasons_seen(@game)
    }

    if is_left_for_good(@game.month) { @earlier.clear() }
    @game.advance()
    prove @earlier.is_empty() or ledger.has_no_sales(@game.orchard)
    has_arrived = until is none or until == @game.month
    if has_arrived or @game.is_over() or is_last_chance_to_pick(@game) {
      return passed + news.of_month(@game)
    }

    passed += news.in_passing(@game)
  }
}
