// Pasting the printed lines back into their song.
import sim
import server/scenarios { run_command }
import /src/reading
import ./runs { duet, evening, evening_voiced, expect_pasted_back, with_tool }

test "the output can be pasted back, to fix every note" with scenarios {
  with_tool(() => {
    text = evening.utf8_lossy()
    (heading, _) = text.cut_text("\nchords")
    expect run_command("", input: "{heading}\n{evening_voiced}").stdout == evening_voiced
  })
}

test "a name can be pasted back if it has a mark for the direction of its text" with scenarios {
  expect_pasted_back("part אלט\u{200e} G3 D5\n", each("chords C", "chords (C,D,E,F#,G#,Bb)"))
}

test "a note can be pasted back with any number of sharps" with scenarios {
  expect_pasted_back(duet, "chords C{"#".repeat(2000)}")
}

test "any name can be pasted back, unless it's refused for a control character" (drawn: Text)
    with scenarios {
  odd = sim.one_of(["", "\u{200f}", "\u{61c}", "\u{200c}", "\u{a0}", "低", "\u{301}", "\u{feff}"])
  control = sim.one_of(["", "", "", "\u{0}", "\u{1b}", "\u{85}", "\u{2028}", "\u{202e}"])
  name = "{odd}P{drawn.words().list().join("")}{control}{odd}"
  heading = "{duet}part {name} C3 C5\n"
  chord =
    "{sim.one_of(["C", "F#m7"])} C{sim.one_of(["#", "b"]).repeat(Sim.below(1 << Sim.below(13)))}"
  _ = reading.parse("{heading}chords C") catch _ {
    expect name.char_list()
      .any(c => c.is_unsafe_to_print() and not "\u{61c}\u{200e}\u{200f}".contains("{c}"))
    return
  }

  expect_pasted_back(heading, "chords {chord}")
}
