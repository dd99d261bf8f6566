// The words under the photograph, and the room that they take.
import browser
import ../rules/ascent { Ascent }
import ../rules/vector { Side }
import ./ink { Pen }

// Some words that stand against one margin, `rise` above the caption's bottom.
data Phrase { words: Text, side: Side = :left, rise: F64 = 0.0 }

pub type Caption { pub readonly height: F64, letter_size: F64, phrases: List<Phrase> }

pub fn Caption.new(ascent: Ascent, sheet_width: F64) -> Caption {
  match ascent.course {
    :tower(level) => {
      name = Phrase { words: "The Climbing Spark, plate {level.numeral}. {level.title}" }
      figures = Phrase { words: ascent.summary(), side: :right }
      Caption { height: 90.0, letter_size: 46.0, phrases: [name, figures] }
    }
    :storm(number) => {
      // A storm's sheet can be one panel wide or five, so it has two lines, which grow with it.
      letter_size = max(34.0, sheet_width / 55.0).round()
      name = Phrase { words: "The Climbing Spark, storm {number}", rise: 1.4 * letter_size }
      figures = Phrase { words: ascent.summary() }
      Caption { height: 3.0 * letter_size, letter_size, phrases: [name, figures] }
    }
  }
}

pub fn draw_caption(pen: Pen, caption: Caption, left: F64, right: F64, bottom: F64) {
  pen.fill_style = "#3a2f2a"
  pen.font = "italic {caption.letter_size}px Georgia, serif"
  for phrase in caption.phrases {
    pen.text_align = if phrase.side == :left { :left } else { :right }
    x = if phrase.side == :left { left } else { right }
    pen.fill_text(phrase.words, x, bottom - phrase.rise, right - left)
  }
}
