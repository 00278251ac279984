import ./label { Label }
import ./notation

fn in_register(text: Str) -> Int { highest_in(Lists { register: text }) }

fn on_label(label: Str) -> Int { highest_in(Lists { inventory: "S1|A|{label}|Cup" }) }

test "a T number is found however it's punctuated" {
  written = each("T(7)", "T–7", "T\u{a0}7", "T.1 & 7", "T.1 and 7", "T.1+7", "T/1-7", "T.1a, 7")
  expect in_register("{written}|Cup") == 7 and on_label(written) == 7
  expect highest_in(Lists { renumberings: "{written}|retired" }) == 7

  // The same goes for a remark, and for a line that has too many cells to be read.
  expect in_register("9|Cup, formerly {written}") == 7
  expect in_register("{written}|Cup|China|2 in|Fair") == 7
}

test "a range may go on in the column of parts" { expect in_register("No|Qty\nT.1|to 9") == 9 }

test "a range that's too long to read counts to its end, even if that's shortened" {
  expect in_register("T/1-4000|Cups") == 4000 and in_register("T.5000-999|Cups") == 5999
}

test "a damaged label counts even on a line that's left out" {
  expect highest_in(Lists { inventory: "S1|A|9|Key\nS1|A|T.[38]|Cup" }) == 38
}

test on_label {
  "T.[38]"   => 38
  "T.1[8/3]" => 18
  "T.[?]2"   => 92
  "[T].7"    => 7
  "[TI]7"    => 7
  "T.…7"     => 7
  "T.12*"    => 12
  "?.7"      => 0
  "T.7/1952" => 7
}

// Builds a number such as "t/7a & 12-30" from its punctuation and its digits.
fn written_from(picks: [u8]) -> Text {
  starts = ["T", "t.", "T/", "T:", "T ", "T(", "T-", "T–", "T\u{a0}", "No. T.", "#T", "C.4, T."]
  joins = ["-", "–", " to ", ", ", " & ", " and ", "+", ";", "a, ", "a-c, ", ", T."]
  serials = ["1", "07", "12", "30", "118", "400"]
  var written = "{starts[picks[0] % 12]}{serials[picks[1] % 6]}"
  for at in 0..Int(picks[2] % 3) {
    written += "{joins[picks[3 + at] % 11]}{serials[picks[5 + at] % 6]}"
  }

  written
}

test "a number that could be read is found even on a line that can't be" (picks: [u8; 7]) {
  written = written_from(picks)
  found = in_register("{written}|Cup|China|2 in|Fair")
  for each in notation.expand(written) catch _ { [] } {
    if each.text.strip_prefix("T.") is some(rest) {
      expect found >= (rest.trim_end_chars(ascii_set("abc")).cut('.').0.to_int() else 0)
    }
  }
}

test "no label that shows a T, and has no stretch torn away, could be a later number" {
  marks = ["", "1", "0", "?", "_", "[38]", "[?]"]
  numbers = List.filled_by(4000, i => Number(["t", "{i + 1}"]))
  for start in ["T", "t.", "T-", "T (", "[T]", "[IT]/", "#T"] {
    for first in marks {
      for second in marks {
        written = "{start}{first}{second}"
        if written is "T-" | "[IT]/" { continue }  // All of the digits are torn away.
        (label, highest) = (Label(written), on_label(written))
        expect not numbers[highest..].any(later => label.could_be(later))
      }
    }
  }
}

test "a blank after a T doesn't use up every number" {
  expect in_register("9|Cup, given by T. _________") == 0

  // On a label, the fifth may be a stop, as in T9999/1987.
  expect on_label("T?????????") == 9999
}

test "however much is lost, a T number holds back at most four more digits than it shows" {
  (start, shown) = each(("T", 0), ("T. ", 0), ("T.7", 7), ("T.12", 12))
  for sign in ["?", "_", "?_", "[?]"] {
    for count in 1..=12 {
      for written in ["{start}{sign.repeat(count)}", "{start}[{sign.repeat(count)}]"] {
        for highest in [on_label(written), in_register("9|Cup, marked {written}")] {
          expect shown <= highest < (shown + 1) * 10_000
        }
      }
    }
  }
}

test "the numbers after a range with one letter are used, though its line is unread" {
  expect in_register("T.1-3a, 7|Cups") == 7
}

test "a tag holds back as much anywhere on a label, or on an unread line, as it does alone" (
  picks: [u8; 6],
) {
  starts = ["T", "T.", "t ", "T-", "T (", "[T]", "[IT]/", "No.T."]
  marks = ["", "1", "4", "?", "_", "[38]", "[1 or 7]", "[?]", "…", "...", "*", "[torn]"]
  tag = "{starts[picks[0] % 8]}{picks[1..4].map(pick => Text(marks[pick % 12])).join("")}"
  before = ["", "41 ", "4?; ", "212a, ", "41/", "(", "“", "tag ", "[torn] ", "T.? "][picks[4] % 10]
  after = ["", " faint", "; 4?", ")", "”", " (tied on)", ", in red"][picks[5] % 7]
  (label, alone) = ("{before}{tag}{after}", on_label(tag))
  expect (label, max(on_label(label), alone)) == (label, on_label(label))
  for unread in ["S1|A|{label}|Cup", "S1\tA\t41\t{label}\tCup\tChina\t2 in"] {
    inventory = "S2\tA\t9\tKey\nS3\tA\t8\tKey\n{unread}"
    expect (unread, highest_in(Lists { inventory }) >= alone) == (unread, true)
  }
}

test "both numbers of a renumbering are held back, whatever words come between or before them" (
  picks: [u8; 5],
) {
  starts = ["T.", "T ", "T no. ", "T nos. ", "T No ", "T number ", "T numbers "]
  joins = [" through ", " thru ", " or ", " until ", " up to ", " bis ", " through no. ", " & "]
  (first, last) = ([1, 5, 12][picks[0] % 3], [40, 118, 900][picks[1] % 3])
  written = "{starts[picks[2] % 7]}{first}{joins[picks[3] % 8]}{last}"
  renumberings = ["{written}|retired", "{written} → 7", "7|{written}"][picks[4] % 3]
  expect (renumberings, highest_in(Lists { renumberings })) == (renumberings, last)
}

fn retiring(written: Str) -> Int {
  highest_in(Lists { renumberings: "{written}|retired|Box 90" })
}

test retiring {
  "T.[1 or 7]"         => 7
  "T.1 through 2000"   => 2000
  "T.412 through 18"   => 418
  "T.40 or 5"          => 40
  "T.1a until 40, 44"  => 44
  "T.4 (lost 1952)"    => 4
  "T.4 and C.500"      => 4
  "T.1 to 9, 1952.300" => 9
  "Lot 7 until 40"     => 0
}

test "the usual words count in the register and on a label too, and others there don't" {
  written = each("T.1 through 40", "T.5 or 40", "T no. 40")
  expect in_register("{written}|Cups") == 40 and on_label(written) == 40
  expect in_register("9|Cup, T.4 in box 12") == 4 and on_label("T.4 was 212") == 4
}
