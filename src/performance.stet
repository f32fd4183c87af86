// A song, with the key and the tempo that it's sung in. Any tempo will do, but the song has to have
// been composed for the key's ceiling, since a melody that reaches la can't be sung in G.
import ./meter { Tempo }
import ./scale { Key }
import ./song { Song }

pub data Performance { song: Song, key: Key, tempo: Tempo }

pub fn Performance.title(self) -> Text { @song.verse.title else "A Tune for Your Rhyme" }

pub fn Performance.summary(self) -> Text {
  "{@key.note_name(0)} major, {@song.meter} time, {@tempo} beats a minute"
}
