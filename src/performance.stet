// A song, with the choices that can change without changing its tune.
import ./meter { Tempo }
import ./scale { Key }
import ./song { Song }

pub data Performance { song: Song, key: Key, tempo: Tempo }

pub fn Performance.title(self) -> Text { @song.verse.title else "A Tune for Your Rhyme" }

pub fn Performance.summary(self) -> Text {
  "{@key.note_name(0)} major, {@song.meter} time, {@tempo} beats a minute"
}
