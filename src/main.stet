// cardstack [--by-card] FILE
//
// Exits with 1 if the trick is refused, 2 if it can't be read, and 3 if output was lost.
must only panic explicitly

import cli
import io
import system
import ./notation { read_trick }
import ./starting_order { answers, starting_order }

// Prints the order to stack a deck in, so that a trick's moves give each of its reveals.
data Options {
  file: cli.FileOrDash,  // the trick, in README.md's notation, or - for standard input
  by_card: Bool,         // list the stack by card, and not by position
}

Options is cli.Cli { file as "FILE" }

fn report_error(exit_code: u8, message: Str) -> u8 {
  io.report(exit_code, "cardstack: {system.unquoted_line(message)}")
}

fn main() -> u8 {
  // The trick is all of the input.
  claim before read_trick(text) {
    any io.Reader.read_all returned bytes { text.bytes == bytes }
  }

  // It goes unread only if the command line is wrong, or the input can't be read or isn't text.
  claim if read_trick never called {
    cli.read<Options> failed _
      or result == 2
        and (io.reader_or_stdin failed _
          or io.Reader.read_all failed _
          or any io.Reader.read_all returned bytes { bytes.utf8() is none })
  }

  // A trick that's accepted gets a listing that's right for it, of the kind that was asked for, and
  // nothing else, unless the output is lost.
  claim before read_trick(_) { cli.read<Options> returned _ }
  claim every read_trick(_) returned trick {
    every cli.read<Options> returned given {
      if io.with_stdout failed _ {
        result == 3
      } else {
        result == 0 and io.printed() is some(out) and answers(out, trick, given.by_card)
      }
    }
  }

  // A trick that's refused gets no deck.
  claim if read_trick failed _ { result == 1 and io.printed() is some(out) and out.size == 0 }

  options = cli.read<Options>("cardstack") catch e { return cli.report(e) }
  bytes = io.reader_or_stdin(options.file.path()).read_all() catch e {
    return report_error(2, "{e}")
  }

  text = bytes.utf8() else return report_error(2, "the trick isn't UTF-8 text")
  trick = read_trick(text) catch rejection { return report_error(1, rejection.message()) }
  output = starting_order(trick, options.by_card)
  io.with_stdout(add => add(output)) catch e {
    return report_error(3, "the output is incomplete: {e}")
  }

  0
}
