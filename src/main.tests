// These tests run the real main on a simulated machine.
import server/scenarios { CommandResult, run_command, start_command, write_file }

const trick = "deck 5\ncut 2\nturn over top 1\nreveal AS face up\n"
const stack = """
  Starting order, from the top of the deck:
    1-2  free (2 cards)
      3  AS face down
    4-5  free (2 cards)

  """

const one_ace: [u8] = embed "../examples/one-ace.trick"
const four_aces: [u8] = embed "../examples/four-aces.trick"
const aces_then_flush: [u8] = embed "../examples/aces-then-flush.trick"

pub fn with_tool(scene: fn()) {
  scenarios.run(main, autostart: false, files: [("trick", trick)], scene)
}

fn failure(exit_code: u8, message: Str) -> CommandResult {
  CommandResult { exit_code, stderr: "cardstack: {message}\n" }
}

fn by_card(lines: [Str]) -> CommandResult {
  CommandResult { stdout: "Starting order, by card:\n{lines.join("\n")}\n" }
}

// The line is refused by name, whichever listing was asked for.
pub fn expect_refused(input: Str, number: Int, reason: Str) {
  for args in ["-", "--by-card -"] {
    expect run_command(args, input: input)
      == failure(1, "line {number}, `{input.lines()[number - 1]}`: {reason}")
  }
}

// Input, output and exit codes

test "a trick is read from a file or from standard input" with scenarios {
  with_tool(() => {
    expect run_command("trick") == CommandResult { stdout: stack }
    expect run_command("-", input: trick) == CommandResult { stdout: stack }
  })
}

test "a trick may have a byte-order mark, and end its lines with CR LF" with scenarios {
  input = "\u{feff}deck 10\r\nturn over bottom 3\r\nturn over 4 to 9\r\n"
    + "reveal AS KH QD face up at 4\r\n"
  with_tool(() => {
    expect run_command("-", input: input) == CommandResult {
      stdout: """
        Starting order, from the top of the deck:
          1-6  free (6 cards)
            7  QD face down
            8  free
            9  AS face up
           10  KH face up

        """,
    }
  })
}

test "a refused trick prints no deck" with scenarios {
  with_tool(() => {
    expect run_command("-", input: "deck 5\ncut 6\nreveal AS face up")
      == failure(1, "line 2, `cut 6`: the deck has only 5 cards")
    expect run_command("-", input: "# nothing")
      == failure(1, "the trick is empty: begin with the deck's size, as in `deck 52`")
    expect run_command("-", input: "deck 5")
      == failure(1, "nothing is revealed: end with a line such as `reveal AS face up`")
  })
}

test "a file that can't be read is reported" with scenarios {
  with_tool(() => {
    expect run_command("missing") == failure(2, "\"missing\": no such file or folder")
    expect run_command("missing.trick") == failure(2, "\"missing.trick\": no such file or folder")
    write_file("binary", [u8(0xff)])
    expect run_command("binary") == failure(2, "the trick isn't UTF-8 text")
    expect run_command("").exit_code == 2
  })
}

test "a reader that goes away ends the tool with 141" with scenarios {
  with_tool(() => {
    process = start_command("trick")
    process.close_output()
    expect process.wait_for_exit(1m) == 141
  })
}

// The examples in README.md

test "the first example in README.md" with scenarios {
  with_tool(() => {
    write_file("one-ace.trick", one_ace)
    expect run_command("one-ace.trick") == CommandResult {
      stdout: """
        Starting order, from the top of the deck:
           1-13  free (13 cards)
             14  AS face down
          15-52  free (38 cards)

        """,
    }
  })
}

test "the four aces and the refused shuffle in README.md" with scenarios {
  with_tool(() => {
    write_file("four-aces.trick", four_aces)
    expect run_command("four-aces.trick").stdout == """
      Starting order, from the top of the deck:
         1-13  free (13 cards)
           14  AD face down
           15  free
           16  AH face down
        17-41  free (25 cards)
           42  AC face down
           43  free
           44  AS face down
        45-52  free (8 cards)

      """
    expect run_command("-", input: "deck 51\nshuffle top larger, bottom leads\n") == failure(
      1,
      "line 2, `shuffle top larger, bottom leads`: the deck has 51 cards, so the larger half has "
        + "to lead, or two of its cards would end up together",
    )
  })
}

test "the routine of two phases in README.md gets one stack, or is told what clashes"
    with scenarios {
  with_tool(() => {
    write_file("routine.trick", aces_then_flush)
    expect run_command("routine.trick") == CommandResult {
      stdout: """
        Starting order, from the top of the deck:
            1-3  free (3 cards)
              4  KS face down
              5  10S face down
            6-7  free (2 cards)
              8  AC face down
              9  free
             10  JS face down
             11  free
             12  AD face down
          13-14  free (2 cards)
             15  QS face down
             16  AH face down
          17-19  free (3 cards)
             20  AS face down
          21-52  free (32 cards)

        """,
    }

    expect run_command("-", input: aces_then_flush.utf8_lossy().replace("KS AS", "AS KS"))
      == failure(
        1,
        "line 8, `reveal AS KS QS JS 10S face down of dealer`: "
          + "AS, from line 5, is now at position 2 of pile dealer",
      )
  })
}

// Piles

test "a list of piles catches a slip of the pen" with scenarios {
  with_tool(() => {
    slip = "deck 8\npiles A B\ndeal 4 into A B\ngather A B onto dekc\nreveal AS face up\n"
    expect run_command("-", input: slip)
      == failure(1, "line 4, `gather A B onto dekc`: pile dekc isn't listed in the `piles` line")

    meant = "deck 8\n\n# my piles\nPiles a, B, spare\ndeal 4 into A b\ngather A B onto deck\n"
    expect run_command("-", input: meant + "reveal AS face up\n") == CommandResult {
      stdout: """
        Starting order, from the top of the deck:
          1-2  free (2 cards)
            3  AS face up
          4-8  free (5 cards)

        """,
    }
  })
}

test "piles are dealt from, lifted onto and gathered under the deck" with scenarios {
  input = """
    deck 7
    lift 3 onto A
    deal all from A into B C
    lift all from C onto B
    gather deck A B
    reveal AS KH face up at bottom

    """
  with_tool(() => {
    expect run_command("-", input: input) == CommandResult {
      stdout: """
        Starting order, from the top of the deck:
            1  KH face up
            2  free
            3  AS face up
          4-7  free (4 cards)

        """,
    }
  })
}

test "a move needs cards in the deck, even while the piles have some" with scenarios {
  with_tool(() => {
    input = "deck 4\ndeal all into A B\ncut 0\nreveal AS face up of A\n"
    expect_refused(input, 3, "the deck has no cards")
  })
}

// Reveals

test "each packet has its own rest, and a card has its proper spelling" with scenarios {
  input = """
    deck 6
    deal 2 into A
    reveal " th " "Red Joker" face up of A
    reveal the rest of A face down
    reveal AS "ace of spades" face up
    reveal the rest face down

    """
  with_tool(() => {
    expect run_command("-", input: input) == CommandResult {
      stdout: """
        Starting order, from the top of the deck:
            1  "Red Joker" face up
            2  10H face up
            3  AS face up
            4  "ace of spades" face up
          5-6  any card face down (2 cards)

        """,
    }

    expect run_command("-", input: input + "reveal the rest of a face down\n") == failure(
      1,
      "line 7, `reveal the rest of a face down`: the rest of pile a is already revealed",
    )
  })
}

test "a clash spells another pile as the move that made it did" with scenarios {
  input = """
    deck 6
    reveal AS face up at 2
    deal 4 into Left Right
    cut 1 of RIGHT
    reveal AS face up of left

    """
  with_tool(() => expect_refused(input, 5, "AS, from line 2, is now at position 1 of pile Right"))
}

// Punctuation, apart from #, which comments.tests has

test "a pile's name of two words isn't taken as two piles" with scenarios {
  reason = "only some of these piles have a comma between them: "
    + "write `my, hand` for two piles, or `my-hand` for one"
  shown = "reveal AS face up of spectator\n"
  with_tool(() => {
    listed = "deck 8\npiles spectator, my hand\ndeal 6 into spectator, my hand\n"
    expect_refused(listed + shown, 2, reason)
    expect_refused("deck 8\ncut 1\ndeal 6 into my hand ,spectator\n" + shown, 3, reason)
  })
}

test "a list's commas are checked before its names" with scenarios {
  reason = "only some of these piles have a comma between them: "
    + "write `left, hand` for two piles, or `left-hand` for one"
  with_tool(() => {
    expect_refused("deck 8\npiles left hand, right hand\nreveal AS face up\n", 2, reason)
  })
}

test "a comma that isn't between two piles of a list is still a space" with scenarios {
  input = """
    deck 8
    piles, spectator my-hand spare,
    deal 4 into spectator my-hand, turning each
    gather my-hand , spectator,deck onto spare
    reveal AS, KH QD face up of spare

    """
  with_tool(() => {
    expect run_command("-", input: input) == CommandResult {
      stdout: """
        Starting order, from the top of the deck:
            1  free
            2  KH face down
            3  QD face down
            4  AS face down
          5-8  free (4 cards)

        """,
    }
  })
}

test "a name with quotes inside it isn't taken as three cards" with scenarios {
  reason = "`\"signed \"` touches `AS`: "
    + "put a space between them, or if they're one name, leave out the quotes inside it"
  with_tool(() => {
    expect_refused("deck 4\nreveal \"signed \"AS\" card\" KH face up\n", 2, reason)
  })
}

test "a lost quote is refused as a quote that isn't closed" with scenarios {
  input = "deck 4\nreveal \"red joker \"black joker\" face up\n"
  with_tool(() => expect_refused(input, 2, "a quote isn't closed"))
}

// The listing by card

test "--by-card may come before or after the file, or the dash" with scenarios {
  with_tool(() => {
    write_file("aces", four_aces)
    args = each("--by-card aces", "aces --by-card", "--by-card -", "- --by-card")
    expect run_command(args, input: four_aces.utf8_lossy()) == by_card([
      "  AC at 42, face down",
      "  AD at 14, face down",
      "  AH at 16, face down",
      "  AS at 44, face down",
      "The other 48 positions are free.",
    ])
  })
}

test "--by-card changes no refusal and no exit code" with scenarios {
  with_tool(() => {
    expect run_command(
      "--by-card -",
      input: "deck 4\nreveal AS face up\ncut 1\nreveal AS face up\n",
    )
      == failure(
        1,
        "line 4, `reveal AS face up`: AS, from line 2, is now at position 4 of the deck",
      )
    for input in ["", "deck 5", "deck 5\ncut 6\nreveal AS face up"] {
      expect run_command("--by-card -", input: input) == run_command("-", input: input)
    }

    expect run_command("--by-card missing") == run_command("missing")
    expect run_command("--by-card").exit_code == 2
  })
}

test "by card, a card that several phases show has one line" with scenarios {
  with_tool(() => {
    expect run_command("- --by-card", input: aces_then_flush.utf8_lossy()) == by_card([
      "  AC at 8, face down",
      "  AD at 12, face down",
      "  AH at 16, face down",
      "  AS at 20, face down",
      "  10S at 5, face down",
      "  JS at 10, face down",
      "  QS at 15, face down",
      "  KS at 4, face down",
      "The other 44 positions are free.",
    ])

    input = """
      deck 4
      turn over top 2
      reveal "My  Card" AS KC 9D face down
      cut 1
      reveal "my card" face down at bottom

      """
    expect run_command("--by-card -", input: input) == by_card([
      "  KC at 3, face down",
      "  9D at 4, face down",
      "  AS at 1, face up",
      `  "My  Card" at 2, face up`,
    ])
  })
}

test "by card, a quoted playing card is sorted as one, ahead of other names" with scenarios {
  input = """
    deck 6
    cut 2
    reveal "black joker" "th" JH 2H "Red Joker" face up

    """
  with_tool(() => {
    expect run_command("--by-card -", input: input) == by_card([
      "  2H at 6, face up",
      "  10H at 4, face up",
      "  JH at 5, face up",
      `  "Red Joker" at 1, face up`,
      `  "black joker" at 3, face up`,
      "The other position is free.",
    ])
  })
}

test "by card, the free positions of the largest deck are counted" with scenarios {
  input = "deck 72057594037927936\nturn over\nreveal QD face up\n"
  with_tool(() => {
    expect run_command("--by-card -", input: input) == by_card([
      "  QD at 72057594037927936, face down",
      "The other 72057594037927935 positions are free.",
    ])
  })
}

test "by card, the cards of `any` and `the rest` keep their facings" with scenarios {
  by_rest = """
    deck 8
    lift 5 onto A
    reveal "red joker" any AS face up of A
    reveal the rest of A face down

    """
  by_any = "deck 8\nreveal \"red joker\" any AS face up\nreveal any any face down at 4\n"
  input = each(by_rest, by_any)
  with_tool(() => {
    expect run_command("--by-card -", input: input) == by_card([
      "  AS at 3, face up",
      `  "red joker" at 1, face up`,
      "  any card at 2, face up",
      "  any card at 4-5, face down",
      "The other 3 positions are free.",
    ])
  })
}

test "by card, cards are traced through shuffles of odd packets" with scenarios {
  input = """
    deck 7
    shuffle out, top larger
    lift 1 onto A
    shuffle A bottom larger, in
    shuffle out
    reveal 2C face up of A
    reveal AS any KH face down

    """
  with_tool(() => {
    expect run_command("--by-card -", input: input) == by_card([
      "  2C at 1, face up",
      "  KH at 2, face down",
      "  AS at 5, face down",
      "  any card at 3, face down",
      "The other 3 positions are free.",
    ])
  })
}
