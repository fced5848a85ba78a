// Times run copying against expanding one character at a time, on several kinds of large file.
import random
import extra/timing
import /src/columns { Cursor, Output }
import /src/fast
import /src/plain
import /src/stops { Stops }

const file_bytes = 16 << 20
const piece_bytes = 1 << 16  // The command reads this much at a time on one core.

type Sample = prose | source_code | assembler | table_of_numbers | japanese

const english: List<Text> = ["the", "report", "of", "a", "quarterly", "total", "is", "carried"]
const japanese: List<Text> = ["漢字", "の", "かな", "、", "Unicode", "は", "表示幅", "か\u{3099}"]

fn words(edit rng: random.Rng, vocabulary: [Text], count: Int, separator: Str = " ") -> Text {
  List.filled_by(count, _ => vocabulary[rng.below(vocabulary.size)]).join(separator)
}

fn line(sample: Sample, edit rng: random.Rng) -> Text {
  match sample {
    :prose => "\t".repeat(Int(rng.below(20) == 0)) + words(edit rng, english, 10 + rng.below(5))
    :source_code => "\t".repeat(rng.below(4)) + words(edit rng, english, rng.below(12))
    :assembler => words(edit rng, english, 3, "\t") + "\t; " + words(edit rng, english, 4)
    :table_of_numbers => List.filled_by(10, _ => "{rng.below(1 << rng.below(20))}").join("\t")
    :japanese => words(edit rng, japanese, 2, "") + "\t" + words(edit rng, japanese, 15, "")
  }
}

fn file_in_pieces(sample: Sample) -> List<Text> {
  var rng = random.new(1)
  List.filled_by(file_bytes / piece_bytes, _ => {
    var piece = ""
    while piece.size < piece_bytes { piece.add("{line(sample, edit rng)}\n") }
    piece
  })
}

// Reuses its buffers as the command does, and returns the last piece's results.
fn expand_file(pieces: [Text], stops: Stops, output: Output, copies_runs: Bool) -> List<u8> {
  var cursor = Cursor {}, out = List<u8>()
  for piece in pieces {
    out.clear()
    if copies_runs {
      fast.write(piece, stops, output, edit cursor, edit out)
    } else {
      plain.write(piece, stops, output, edit cursor, edit out)
    }
  }

  out
}

fn main() {
  stops = Stops.of([10, 16, 35], 8) else panic("the stops rise")
  for sample in Sample.all {
    file = timing.inputs_with_size([file_in_pieces(sample)], "B", pieces => {
      pieces.sum(piece => piece.size)
    })

    for output in Output.all {
      report = timing.run(timing.Options { rounds: 10 }, (edit bench) => {
        bench.time("characters", file, pieces => expand_file(pieces, stops, output, false))
        bench.time("runs", file, pieces => expand_file(pieces, stops, output, true))
      })

      Console.print(
        sample.name + if output is :final_columns { ", with final columns" } else { "" }
      )
      Console.print(report.comparison_text("characters"))
    }
  }
}
