// Where the phrase is written, and given its tune.
import ../rules/song { Words }
import ../state/strokes
import ../state/studio
import ../state/walkers
import ../voice/phrase { Phrase, max_tiles }
import ../voice/recording { Note, Timbre }
import ./sketchpad { Cell, Sketchpad, rows_moved_by }

const notes_from_top = Note.all.reversed()

live tiles = studio.printed.tiles
live gran_tile = walkers.gran.tile

fn write(text: Str) {
  words = Words.of(text) else return
  studio.change(it => it.rewrite(words), during: :typing)
}

// A rest has no note to show, so its column is left alone.
fn set_note(cell: Cell, is_draft: Bool = false) {
  note = notes_from_top.get(cell.row) else return
  if @tiles.get(cell.column) is not some(:sung(_, _)) { return }
  strokes.draw(it => it.tune[cell.column] = note, is_draft)
}

fn advice(printed: Phrase) -> Text {
  if printed.is_cut_short {
    return "The belt holds {max_tiles} beats, so the end is left off."
  }

  if printed.has_unsung_letters {
    return "The voice knows only A to Z, so other letters are left off."
  }

  syllables = printed.syllable_count()
  if syllables == 0 {
    return "The belt is blank. Write a few words to hear something."
  }

  "{syllables.with_noun("syllable", "syllables")} in {printed.tiles.size} beats. Draw the tune below."
}

pub view PhrasePanel() {
  <section class="panel phrase" aria-label="The phrase">
    <label>
      "Phrase on the belt"
      <input
        class="words"
        maxlength="120"
        autocomplete="off"
        value={studio.piece.words}
        on.input={write(value)}
        on.blur={studio.end_gesture(:typing)}
      />
    </label>
    <div class="under">
      <p
        class="advice"
        class.warning={studio.printed.is_cut_short or studio.printed.has_unsung_letters}
      >
        {advice(studio.printed)}
      </p>
      <label class="inline">
        <input
          type="checkbox"
          role="switch"
          checked={studio.piece.is_gran_heard}
          on.change={studio.change(it => it.is_gran_heard = checked)}
        />
        "Gran sings"
      </label>
      <label class="inline">
        "Sound"
        <select value={studio.piece.timbre} on.change={studio.change(it => it.timbre = value)}>
          for timbre in Timbre.all { <option value={timbre.name}>{timbre.label}</option> }
        </select>
      </label>
    </div>
    <Sketchpad
      class="tune"
      aria-label="Tune"
      columns={@tiles.size}
      rows={Note.all.size}
      on.draw={set_note(value.cell, is_draft: value.is_draft)}
      on.finish={strokes.end(value)}
    >
      for column, tile in @tiles key column {
        match tile {
          :sung(syllable, _) => <NoteColumn column={column} letters={syllable.letters}/>
          :rest => <div class="column rest" class.current={column == @gran_tile}></div>
        }
      }
    </Sketchpad>
  </section>
}

view NoteColumn(column: Int, letters: Text) {
  note = studio.piece.tune[column]
  row = Note.all.size - 1 - Int(note)

  <div
    class="column"
    class.current={column == @gran_tile}
    role="slider"
    tabindex="0"
    aria-label="Note {column + 1}, {letters}"
    aria-orientation="vertical"
    aria-valuemin="0"
    aria-valuemax={Note.all.size - 1}
    aria-valuenow={Int(note)}
    aria-valuetext={note.label}
    on.keydown={
      moved = rows_moved_by(event) else return
      event.prevent_default()
      set_note(Cell { column, row: row + moved })
    }
  >
    <span
      class="note"
      class.highest={row == 0}
      class.lowest={Int(note) == 0}
      style.grid-row="{row + 1}"
      style.--letters={letters.size}
    >
      {letters}
    </span>
  </div>
}
