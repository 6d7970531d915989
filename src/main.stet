// orchard [--seed N]
//
// Reads one command from each line of standard input, and prints the reply in whole lines.
import cli
import io
import ./sessions { Session }

// The Grafted Orchard: restore twenty old apple trees by grafting, thinning and picking.
data Options {
  seed: Int?,  // the same seed gives the same trees and weather
}

Options is cli.Cli

fn play(seed: Int) {
  var session = Session(seed), input = io.stdin()
  Console.print("{session.opening()}\n")
  while not session.has_quit {
    line = input.read_line() else return
    text = line.utf8_lossy()
    if not text.is_blank() { Console.print("{session.respond(text)}\n") }
  }
}

fn main() -> u8 {
  options = cli.read<Options>("orchard") catch e { return cli.report(e) }
  play(options.seed else Random.below(1_000_000)) catch e { return io.report(2, "orchard: {e}") }
  0
}
